id,exposure,time,ra,dec,error,magnitude
a1,e1,2027-01-09T03:03:00Z,0.01460,5.00003,0.2,12.1
a2,e1,2027-01-09T03:03:00Z,359.89950,4.90002,0.2,19.4
a3,e1,2027-01-09T03:03:00Z,0.10008,5.10000,0.2,16.0
a4,e1,2027-01-09T03:03:00Z,0.05000,4.80000,0.2,20.2
a5,e1,2027-01-09T03:03:00Z,0.05100,4.80150,0.2,20.6
a6,e1,2027-01-09T03:03:00Z,359.99996,5.20000,0.2,18.9
a7,e2,2027-01-09T03:41:00Z,0.00003,5.20002,0.2,18.7
a8,e2,2027-01-09T03:41:00Z,0.21000,4.95000,0.2,17.5
