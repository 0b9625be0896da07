hh_id,गाउँ,HH size,children,in_school,farms,land_ropani,irrigated,crops,rice_kg,keeps_animals,goats,works_abroad,remittance_rs
H12,Ghalegaun,५,२,२,हो,९,छ,rice maize,७५०,छ,४,yes,"१,२०,०००"
H13,Ghalegaun,4,0,,yes,5,no,millet,,yes,6,no,
H14,Ghalegaun,७,३,२,हो,११.५,छैन,maize millet,,छ,८,no,
H15,Bhujung,3,1,1,no,,,,,no,,yes,240000
H16,Bhujung,६,२,२,हो,६,छ,rice,,छैन,,no,
H17,Bhujung,2,0,,no,,,,,no,0,no,
H18,Bhujung,9,4,3,yes,18,yes,rice maize,1450,yes,14,yes,85000
H19,Khudi,५,१,१,होइन,,,,,छ,२,no,
H20,Khudi,4,0,,yes,3,no,potato,,no,,,60000
H21,Khudi,६,३,३,हो,१०,छ,rice potato,८२०,छ,७,yes,१५००००
H22,Khudi,3,0,,yes,0,,,,yes,1,no,
H23,Ghalegaun,5,2,1,yes,7,no,maize,,yes,5,no,
H24,Bhujung,४,१,०,होइन,,,,,छैन,,no,
