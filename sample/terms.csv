name,kind,per_litre,measure,threshold
Chilling,deduction,0.30,,
Low solids,deduction,1.00,snf,8.3
Rich milk,incentive,0.75,fat,4.5
Full can,incentive,0.25,litres,10
