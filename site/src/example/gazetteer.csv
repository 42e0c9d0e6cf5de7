Province,Province code,District,District code,Village,Village code,Other names
Darwan,XA01,Markaz,XA0101,Deh Now,XA0101001,
Darwan,XA01,Markaz,XA0101,Bagh-e Bala,XA0101002,
Darwan,XA01,Markaz,XA0101,Chahar Bagh,XA0101003,
Darwan,XA01,Markaz,XA0101,Qala-ye Surkh,XA0101004,
Darwan,XA01,Markaz,XA0101,Pul-e Kheshti,XA0101005,
Darwan,XA01,Markaz,XA0101,Nurabad,XA0101006,
Darwan,XA01,Shorab,XA0102,Deh Now,XA0102001,
Darwan,XA01,Shorab,XA0102,Sar-e Pul,XA0102002,
Darwan,XA01,Shorab,XA0102,Chashma Shirin,XA0102003,
Darwan,XA01,Shorab,XA0102,Warsaj Kalan,XA0102004,
Darwan,XA01,Shorab,XA0102,Warsaj Khurd,XA0102005,
Darwan,XA01,Shorab,XA0102,Kariz,XA0102006,
Darwan,XA01,Shorab,XA0102,Tappa Zard,XA0102007,
Darwan,XA01,Khoshdara,XA0103,Aliabad,XA0103001,
Darwan,XA01,Khoshdara,XA0103,Aliabad,XA0103002,Aliabad-e Payin
Darwan,XA01,Khoshdara,XA0103,Sabzwar,XA0103003,
Darwan,XA01,Khoshdara,XA0103,Dasht-e Lala,XA0103004,
Darwan,XA01,Khoshdara,XA0103,Miyan Deh,XA0103005,
Darwan,XA01,Khoshdara,XA0103,Juy Daraz,XA0103006,
Qarasu,XA02,Markaz,XA0201,Aq Tepa,XA0201001,
Qarasu,XA02,Markaz,XA0201,Qishlaq Bala,XA0201002,
Qarasu,XA02,Markaz,XA0201,Qishlaq Payin,XA0201003,
Qarasu,XA02,Markaz,XA0201,Yangi Ariq,XA0201004,
Qarasu,XA02,Markaz,XA0201,Deh Now,XA0201005,
Qarasu,XA02,Markaz,XA0201,Besh Kapa,XA0201006,
Qarasu,XA02,Yakhchal,XA0202,Barfak,XA0202001,
Qarasu,XA02,Yakhchal,XA0202,Siah Sang,XA0202002,
Qarasu,XA02,Yakhchal,XA0202,Gardan Diwal,XA0202003,
Qarasu,XA02,Yakhchal,XA0202,Kotal,XA0202004,
Qarasu,XA02,Yakhchal,XA0202,Sarchashma,XA0202005,Ab-e Garm
Qarasu,XA02,Yakhchal,XA0202,Nawa,XA0202006,
Qarasu,XA02,Sang-e Safid,XA0203,Marmar,XA0203001,
Qarasu,XA02,Sang-e Safid,XA0203,Kariz,XA0203002,
Qarasu,XA02,Sang-e Safid,XA0203,Hazar Bagh,XA0203003,
Qarasu,XA02,Sang-e Safid,XA0203,Shah Tut,XA0203004,
Qarasu,XA02,Sang-e Safid,XA0203,Bid-e Sukhta,XA0203005,
Zarkoh,XA03,Gulrez,XA0301,Gul Tepa,XA0301001,
Zarkoh,XA03,Gulrez,XA0301,Gul Dara,XA0301002,
Zarkoh,XA03,Gulrez,XA0301,Anar Dara,XA0301003,
Zarkoh,XA03,Gulrez,XA0301,Zardalu,XA0301004,
Zarkoh,XA03,Gulrez,XA0301,Tutak,XA0301005,
Zarkoh,XA03,Gulrez,XA0301,Nurabad,XA0301006,
Zarkoh,XA03,Wakhsar,XA0302,Khwaja Bahar,XA0302001,
Zarkoh,XA03,Wakhsar,XA0302,Langar,XA0302002,
Zarkoh,XA03,Wakhsar,XA0302,Shewa,XA0302003,
Zarkoh,XA03,Wakhsar,XA0302,Darband,XA0302004,
Zarkoh,XA03,Wakhsar,XA0302,Kuhna Deh,XA0302005,
Zarkoh,XA03,Wakhsar,XA0302,Sar-e Pul,XA0302006,
