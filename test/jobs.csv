pilot,ship,start,end,journey_home
Ann,Nordkap,2027-01-04T15:00+01:00,2027-01-04T22:30+01:00,30
Ann,Petrel,2027-01-04T23:20+01:00,2027-01-05T06:00+01:00,45
Bo,Skagen,2027-01-04T06:00+01:00,2027-01-04T19:30+01:00,90
Cy,Tern,2027-01-04T00:00+01:00,2027-01-04T03:30+01:00,30
Cy,Fulmar,2027-01-04T08:00+01:00,2027-01-04T11:30+01:00,30
Cy,Gannet,2027-01-04T16:00+01:00,2027-01-04T19:30+01:00,30
Di,Auk,2027-01-04T08:00+01:00,2027-01-04T16:00+01:00,40
Ed,Skua,2027-01-04T05:00+01:00,2027-01-04T20:00+01:00,20
