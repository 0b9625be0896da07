hh_id,Q1_village,Q2_hh_size,Q3_children,Q4_in_school,Q5_farms,Q6_land_ropani,Q7_irrigated,Q8_crops,Q9_rice_muri,Q10_keeps_animals,Q11_goat_count,Q12_works_abroad,Q13_remittance_rs
H25,Khudi,6,2,2,1,8,1,rice maize,14,1,6,2,NA
H26,Khudi,3,0,NA,2,NA,NA,NA,NA,2,NA,1,300000
H27,Ghalegaun,5,1,1,1,5,2,millet,NA,1,3,2,NA
H28,Ghalegaun,७,३,३,1,१३,1,rice millet,२२,1,१०,1,NA
H29,Bhujung,4,0,NA,2,NA,NA,NA,NA,2,NA,2,NA
H30,Bhujung,5,2,2,1,some,NA,NA,NA,1,4,2,NA
H31,Bhujung,8,3,2,1,16,1,rice maize,30,1,12,1,90000
H32,Khudi,2,0,NA,2,NA,NA,NA,NA,1,2,2,NA
H33,Ghalegaun,6,2,1,1,6.5,2,maize potato,NA,2,NA,2,NA
H34,Khudi,4,1,1,1,4,1,rice,9,1,0,1,180000
H35,Bhujung,५,०,NA,1,७,2,maize,NA,1,५,2,NA
H36,Ghalegaun,3,1,1,2,NA,NA,NA,NA,2,NA,2,NA
