name,marking
Touring 18,245/45R18 100Y XL
Sport 19,245/40R19 98Y XL
Sport 19 wide,275/35R19 100Y XL
Sport 20,245/35R20 95Y XL
Sport 20 reinforced,HL245/35R20 98Y XL
Sport 20 wide,HL275/30R20 100Y XL
Track 20,255/35ZR20 (97Y) XL
Grand Tourer 20,255/35R20 100Y XL
Winter 20,255/35R20 100H XL M+S
Concept 21,255/30ZR21 (98Y) XL
Concept 21 wide,295/25ZR21 (100Y) XL
Trail 15,31x10.50R15LT 109Q
Trail 16,LT265/75R16 123/120R
Trail 16.5,31x10.50R16.5LT 115Q
Trail 17,LT265/70R17 121/118S
