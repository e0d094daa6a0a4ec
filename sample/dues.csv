date,farmer,item,amount
2026-12-28,Asha Patil,Advance,300
2026-12-20,Asha Patil,Feed,100
2027-01-02,Ravi Jadhav,Vet,60
2026-12-30,Om Pawar,Feed,75
