date,farmer,litres,fat,clr
2027-01-01,Asha Patil,6.5,4.1,29.5
2027-01-01,Ravi Jadhav,12,6.2,29
2027-01-01,Meena Shinde,4.25,4.5,29
2027-01-01,Ganesh More,8,3.6,28
2027-01-02,Asha Patil,7,3.9,30.5
2027-01-02,Ravi Jadhav,10,5.4,30.5
2027-01-02,Meena Shinde,4.5,4.0,29.2
2027-01-02,Ganesh More,7.5,2.8,26
