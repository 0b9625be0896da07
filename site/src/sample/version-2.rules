ask in_school if children > 0
ask land_ropani to rice_kg if farms = yes
ask irrigated, crops if land_ropani > 0
ask rice_kg if crops has rice
skip goats if keeps_animals = no
ask remittance_rs if works_abroad = yes
