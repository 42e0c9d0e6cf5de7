Team,Province,District,Village,Households,Need
Mobile clinic,Darwan,Markaz,Chahar Bagh,64,Health
Mobile clinic,Darwan,Markaz,Kala-i-Sourkh,120,Health
Mobile clinic,Darwan,Shorab,Dehnow,85,Health
Mobile clinic,Darwan,Shorab,Cheshme Shireen,47,Water
Mobile clinic,Darwan,Khoshdara,Aliabad,58,Health
Mobile clinic,Darwan,Khoshdara,,140,Health
Shelter north,Darvan,Shurab,Deh Naw,210,Tents
Shelter north,Darvan,Shurab,Varsaj Kalan,96,Tents
Shelter north,Darvan,Shurab,Sar-i-Pul,73,Blankets
Shelter north,Darvan,Khosh Darra,Sabzvar,52,Tents
Shelter north,Darvan,Khosh Darra,Ali Abad,31,Blankets
Shelter north,Darvan,Markaz,Noorabad,44,Tents
Food convoy,Karasou,Markaz,Ak Teppa,155,Food
Food convoy,Karasou,Markaz,Kishlak Bala,88,Food
Food convoy,Karasou,Markaz,Deh Naw,67,Food
Food convoy,Karasou,Yakhtchal,Siyah Sang,102,Food
Food convoy,Karasou,Yakhtchal,Ab-i-Garm,39,Food
Food convoy,Karasou,Sang-i-Safeed,Kareez,76,Food
Food convoy,Karasou,Sang-i-Safeed,Barfak,28,Food
Water team,Zarkoh Province,Gulrez District,Gul Tapa,93,Water
Water team,Zarkoh Province,Gulrez District,Anardara village,61,Water
Water team,Zarkoh Province,Vakhsar,Sheva,49,Water
Water team,Zarkoh Province,Vakhsar,Khoja Bahar,82,Latrines
Water team,Darwan,Shorab,Deh Naw,36,Water
Water team,Darwan,Shorab,Warsaj,54,Water
Volunteers,Zar Kuh,Gulrez,Nourabad,71,Blankets
Volunteers,Zar Kuh,Wakhsar,Sar-e Pul,43,Food
Volunteers,Zar Kuh,Wakhsar,Camp by the bridge,115,Tents
Volunteers,Qarasu,Yakhchal,Gardan Dival,25,Food
Volunteers,Qarasu,,Hazar Bagh,33,Food
Volunteers,Qarasu,Yakhchal,Kotal,about 40,Food
Radio room,,Markaz,Yangi Arik,57,Tents
Radio room,Darwan,,Deh Now,66,Food
Radio room,,,Kariz,48,Water
Radio room,,,Upper valley,90,Food
