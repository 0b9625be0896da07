# The tablets saved codes in place of words.
in Q5, Q7, Q10, Q12: 1 means yes, 2 means no

ask Q4 if children > 0
ask Q6 to Q9 if farms = yes
ask Q7, Q8 if land_ropani > 0
ask Q9 if crops has rice
ask Q11 if keeps_animals = yes
ask Q13 if works_abroad = yes
