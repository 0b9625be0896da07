hh_id,village,hh_size,children,in_school,farms,land_ropani,crops,rice_kg,keeps_animals,goats,has_toilet
H01,Ghalegaun,6,2,2,yes,8,rice maize,640,yes,5,yes
H02,Ghalegaun,3,0,,no,,,,no,,yes
H03,Ghalegaun,5,1,1,yes,4.5,maize millet,,yes,0,no
H04,Ghalegaun,7,3,,yes,12,rice millet,900,yes,9,yes
H05,Bhujung,2,0,,no,,,,yes,2,yes
H06,Bhujung,4,2,1,no,3,maize,,no,,yes
H07,Bhujung,8,4,4,yes,15,rice maize potato,1200,yes,11,no
H08,Bhujung,5,0,,yes,6,potato,,no,,yes
H09,Khudi,4,1,1,,,,,yes,3,yes
H10,Khudi,6,2,2,yes,7,rice,520,no,,yes
H11,Khudi,3,0,,no,,,,no,,no
