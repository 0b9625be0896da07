ask in_school if children > 0
ask land_ropani, crops if farms = yes
ask rice_kg if crops has rice
ask goats if keeps_animals = yes
