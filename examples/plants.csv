name,mother,father,score,first_flower,last_flower,flowers
Founder-1,,,,,,
Founder-2,,,,,,
Founder-3,,,,,,
Founder-4,,,,,,
Founder-5,,,,,,
Founder-6,,,,,,
Founder-7,,,,,,
Founder-8,,,,,,
Founder-9,,,,,,
Founder-10,,,,,,
Founder-11,,,,,,
Founder-12,,,,,,
G1-01,Founder-2,Founder-4,5.23,2027-03-19,2027-04-03,2
G1-02,Founder-2,Founder-4,6.42,2027-03-17,2027-03-30,4
G1-03,Founder-2,Founder-4,5.11,2027-03-27,2027-04-08,4
G1-04,Founder-2,Founder-4,5.19,2027-03-12,2027-03-19,5
G1-05,Founder-3,Founder-2,6.62,2027-03-18,2027-04-03,5
G1-06,Founder-3,Founder-2,5.88,2027-03-11,2027-03-25,5
G1-07,Founder-3,Founder-2,6.99,2027-03-01,2027-03-20,2
G1-08,Founder-3,Founder-2,5.83,2027-03-21,2027-03-30,5
G1-09,Founder-5,Founder-9,5.50,2027-03-19,2027-03-28,1
G1-10,Founder-5,Founder-9,4.37,2027-03-26,2027-04-10,3
G1-11,Founder-5,Founder-9,3.55,2027-03-02,2027-03-22,6
G1-12,Founder-5,Founder-9,4.38,2027-03-03,2027-03-11,1
G1-13,Founder-4,Founder-12,4.21,2027-03-15,2027-03-22,3
G1-14,Founder-4,Founder-12,4.59,2027-03-08,2027-03-19,1
G1-15,Founder-4,Founder-12,4.29,2027-03-26,2027-04-11,2
G1-16,Founder-4,Founder-12,4.81,2027-03-12,2027-03-23,1
G1-17,Founder-10,Founder-2,4.64,2027-03-06,2027-03-15,3
G1-18,Founder-10,Founder-2,6.46,2027-03-17,2027-03-26,6
G1-19,Founder-10,Founder-2,6.03,2027-03-09,2027-03-26,6
G1-20,Founder-10,Founder-2,5.66,2027-03-10,2027-03-24,6
G1-21,Founder-5,Founder-10,4.91,2027-03-11,2027-03-25,4
G1-22,Founder-5,Founder-10,4.89,2027-03-04,2027-03-11,3
G1-23,Founder-5,Founder-10,4.35,2027-03-13,2027-03-25,4
G1-24,Founder-5,Founder-10,3.59,2027-03-26,2027-04-05,3
G2-01,G1-08,G1-09,6.10,2027-03-04,2027-03-15,6
G2-02,G1-08,G1-09,4.88,2027-03-17,2027-03-27,5
G2-03,G1-08,G1-09,5.40,2027-03-14,2027-04-03,1
G2-04,G1-08,G1-09,6.42,2027-03-08,2027-03-15,4
G2-05,G1-20,G1-09,4.66,2027-03-05,2027-03-12,6
G2-06,G1-20,G1-09,6.31,2027-03-06,2027-03-20,6
G2-07,G1-20,G1-09,4.60,2027-03-17,2027-04-03,4
G2-08,G1-20,G1-09,5.70,2027-03-18,2027-04-07,2
G2-09,G1-08,G1-03,5.18,2027-03-21,2027-04-09,6
G2-10,G1-08,G1-03,4.98,2027-03-17,2027-03-31,2
G2-11,G1-08,G1-03,6.24,2027-03-17,2027-04-03,1
G2-12,G1-08,G1-03,4.77,2027-03-13,2027-03-30,5
G2-13,G1-03,G1-06,6.25,2027-03-26,2027-04-07,6
G2-14,G1-03,G1-06,5.95,2027-03-21,2027-04-03,1
G2-15,G1-03,G1-06,5.77,2027-03-24,2027-04-04,2
G2-16,G1-03,G1-06,5.72,2027-03-07,2027-03-14,3
G2-17,G1-08,G1-06,5.71,2027-03-03,2027-03-23,1
G2-18,G1-08,G1-06,5.86,2027-03-10,2027-03-21,6
G2-19,G1-08,G1-06,6.76,2027-03-06,2027-03-19,5
G2-20,G1-08,G1-06,6.11,2027-03-09,2027-03-18,1
G2-21,G1-01,G1-03,4.41,2027-03-18,2027-04-07,1
G2-22,G1-01,G1-03,4.76,2027-03-19,2027-04-08,2
G2-23,G1-01,G1-03,5.38,2027-03-29,2027-04-14,4
G2-24,G1-01,G1-03,5.55,2027-03-06,2027-03-26,6
