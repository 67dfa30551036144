job,location,group,pay
Engineer,Berlin,F,71000
Engineer,Berlin,F,74000
Engineer,Berlin,F,78000
Engineer,Berlin,M,78000
Engineer,Berlin,M,81000
Engineer,Berlin,M,84500
Engineer,Lisbon,F,43000
Engineer,Lisbon,F,45500
Engineer,Lisbon,M,44000
Engineer,Lisbon,M,47000
Engineer,Lisbon,M,49000
Analyst,Tokyo,F,6200000
Analyst,Tokyo,M,6450000
Analyst,Tokyo,M,6900000
Designer,Berlin,F,66000
Designer,Berlin,M,64000
Counsel,Lisbon,F,88000
Counsel,Lisbon,F,91000
Support,Lisbon,F,11.75
Support,Lisbon,M,11.75
