{"models":{"Kestrel 81":{"mass":60,"moment":1200},"Osprey 68":{"mass":50,"moment":900}},"sites":{"Gull Moor":{"km":64,"days":2},"Harrow Ridge":{"km":118,"days":3},"Saltcote Fen":{"km":36,"days":1}},"blades":{"K-101":{"serial":"K-101","model":"Kestrel 81","balance":{"mass":21262,"moment":511700},"stage":"installed","sent_to":"Gull Moor"},"K-102":{"serial":"K-102","model":"Kestrel 81","balance":{"mass":21281,"moment":512350},"stage":"installed","sent_to":"Gull Moor"},"K-103":{"serial":"K-103","model":"Kestrel 81","balance":{"mass":21299,"moment":512100},"stage":"installed","sent_to":"Gull Moor"},"K-104":{"serial":"K-104","model":"Kestrel 81","balance":{"mass":21318,"moment":513200},"stage":"installed","sent_to":"Gull Moor"},"K-105":{"serial":"K-105","model":"Kestrel 81","balance":{"mass":21337,"moment":512850},"stage":"tower","sent_to":"Gull Moor"},"K-106":{"serial":"K-106","model":"Kestrel 81","balance":{"mass":21352,"moment":513550},"stage":"tower","sent_to":"Gull Moor"},"K-107":{"serial":"K-107","model":"Kestrel 81","balance":{"mass":21400,"moment":514600},"stage":"tower","sent_to":"Gull Moor"},"K-108":{"serial":"K-108","model":"Kestrel 81","balance":{"mass":21425,"moment":515100},"stage":"road","sent_to":"Gull Moor"},"K-109":{"serial":"K-109","model":"Kestrel 81","balance":{"mass":21412,"moment":514300},"stage":"yard","hold":"damaged"},"K-110":{"serial":"K-110","model":"Kestrel 81","balance":{"mass":21440,"moment":515500},"stage":"road","sent_to":"Harrow Ridge"},"K-111":{"serial":"K-111","model":"Kestrel 81","balance":{"mass":21470,"moment":516000},"stage":"road","sent_to":"Harrow Ridge"},"K-112":{"serial":"K-112","model":"Kestrel 81","balance":{"mass":21484,"moment":516400},"stage":"yard"},"K-113":{"serial":"K-113","model":"Kestrel 81","balance":{"mass":21452,"moment":515700},"stage":"yard"},"K-114":{"serial":"K-114","model":"Kestrel 81","balance":{"mass":21496,"moment":516200},"stage":"yard"},"K-115":{"serial":"K-115","model":"Kestrel 81","balance":{"mass":21505,"moment":516750},"stage":"yard"},"K-116":{"serial":"K-116","model":"Kestrel 81","balance":{"mass":21538,"moment":517300},"stage":"yard"},"K-117":{"serial":"K-117","model":"Kestrel 81","balance":{"mass":21570,"moment":517900},"stage":"port"},"K-118":{"serial":"K-118","model":"Kestrel 81","balance":{"mass":21584,"moment":518300},"stage":"port"},"K-119":{"serial":"K-119","model":"Kestrel 81","balance":{"mass":21612,"moment":518800},"stage":"yard"},"K-120":{"serial":"K-120","model":"Kestrel 81","balance":{"mass":21428,"moment":517050},"stage":"port"},"P-201":{"serial":"P-201","model":"Osprey 68","balance":{"mass":14820,"moment":296400},"stage":"yard"},"P-202":{"serial":"P-202","model":"Osprey 68","balance":{"mass":14838,"moment":296750},"stage":"yard"},"P-203":{"serial":"P-203","model":"Osprey 68","balance":{"mass":14855,"moment":296900},"stage":"port","hold":{"delayed":"2027-03-12"}},"P-204":{"serial":"P-204","model":"Osprey 68","balance":{"mass":14846,"moment":297150},"stage":"yard"},"P-205":{"serial":"P-205","model":"Osprey 68","balance":{"mass":14872,"moment":297400},"stage":"yard"},"P-206":{"serial":"P-206","model":"Osprey 68","balance":{"mass":14885,"moment":297600},"stage":"port"},"P-207":{"serial":"P-207","model":"Osprey 68","balance":{"mass":14760,"moment":295200},"stage":"port"},"P-208":{"serial":"P-208","model":"Osprey 68","balance":{"mass":14778,"moment":295650},"stage":"port"},"P-209":{"serial":"P-209","model":"Osprey 68","balance":{"mass":14790,"moment":295500},"stage":"port"},"P-210":{"serial":"P-210","model":"Osprey 68","balance":{"mass":14930,"moment":298500},"stage":"yard"}},"turbines":{"GM-01":{"name":"GM-01","model":"Kestrel 81","site":"Gull Moor","install_on":"2027-02-26","serials":["K-101","K-102","K-103"],"is_approved":true},"GM-02":{"name":"GM-02","model":"Kestrel 81","site":"Gull Moor","install_on":"2027-03-02","serials":["K-104","K-105","K-106"],"is_approved":true},"GM-03":{"name":"GM-03","model":"Kestrel 81","site":"Gull Moor","install_on":"2027-03-06","serials":["K-107","K-108","K-109"],"is_approved":true},"SF-01":{"name":"SF-01","model":"Osprey 68","site":"Saltcote Fen","install_on":"2027-03-09","serials":["P-201","P-202","P-203"],"is_approved":true},"HR-01":{"name":"HR-01","model":"Kestrel 81","site":"Harrow Ridge","install_on":"2027-03-12","serials":["K-110","K-111","K-112"],"is_approved":true},"HR-02":{"name":"HR-02","model":"Kestrel 81","site":"Harrow Ridge","install_on":"2027-03-16","serials":["K-113","K-114","K-115"],"is_approved":true},"SF-02":{"name":"SF-02","model":"Osprey 68","site":"Saltcote Fen","install_on":"2027-03-20","serials":["P-204","P-205","P-206"],"is_approved":true},"HR-03":{"name":"HR-03","model":"Kestrel 81","site":"Harrow Ridge","install_on":"2027-03-23","serials":["K-116","K-117","K-118"],"is_approved":true},"SF-03":{"name":"SF-03","model":"Osprey 68","site":"Saltcote Fen","install_on":"2027-03-27","serials":["P-207","P-208","P-209"],"is_approved":false}}}