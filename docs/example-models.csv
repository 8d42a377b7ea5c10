Number,Ship,Owner,Length,Rack,Last tested
M-7412,Night ferry,Waddenlijn Veerdiensten,7.40,A,2013-04-18
M-7655,Aframax tanker,Nordkapp Tankers,9.80,A,2014-10-02
M-8920,Feeder 1400 TEU,Hansa Küstenlinie,6.75,A,2021-06-11
M-9304,Pilot launch,Scheepswerf De Kaap,2.10,A,2024-09-23
M-7731,Hopper dredger,Van Oever Baggerwerken,8.20,B,2015-05-27
M-8016,Double-ended ferry,Waddenlijn Veerdiensten,5.60,B,2016-12-05
M-8177,Escort tug,Scheepswerf De Kaap,3.15,B,2017-08-30
M-9410,Wind farm service vessel,Breskens Offshore,4.90,B,2025-03-14
M-9452,Beam trawler,Scheepswerf De Kaap,3.40,B,2025-07-08
M-7902,LNG carrier,Nordkapp Tankers,11.30,C,2016-02-16
M-8348,Motor yacht 88 m,Cantiere Lanterna,5.85,C,2018-07-09
M-8561,River cruiser,Hansa Küstenlinie,7.10,C,2019-09-19
M-8255,Heavy-lift ship,Breskens Offshore,8.65,D,2018-01-24
M-8733,Sailing cargo ship,Stichting Zeilvracht,4.30,D,2020-05-06
M-9118,Cutter dredger,Van Oever Baggerwerken,5.20,D,2022-11-15
M-9577,Electric water bus,Waddenlijn Veerdiensten,2.80,D,2026-04-21
