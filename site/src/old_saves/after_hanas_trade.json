{"league":{"seed":3,"year":1,"players":[{"id":0,"name":"Dev Gamp","role":"awning","club":"squall","age":23,"rating":68,"past":[51,58,66],"wins":5,"titles":0},{"id":1,"name":"Uma Park","role":"twirler","club":"puddleby","age":27,"rating":73,"past":[52,59,63,69,73,72,74],"wins":5,"titles":0},{"id":2,"name":"Lulu Misty","role":"flicker","club":"puddleby","age":25,"rating":89,"past":[72,79,85,88,90],"wins":5,"titles":0},{"id":5,"name":"Gus Varga","role":"awning","club":"galeport","age":22,"rating":77,"past":[61,70],"wins":4,"titles":0},{"id":6,"name":"Xan Oilskin","role":"twirler","club":"galeport","age":27,"rating":72,"past":[50,58,65,69,73,75,75],"wins":4,"titles":0},{"id":7,"name":"Otto Okafor","role":"flicker","club":"galeport","age":23,"rating":71,"past":[50,59,67],"wins":4,"titles":0},{"id":8,"name":"Quin Duarte","role":"awning","club":"galeport","age":23,"rating":70,"past":[51,59,67],"wins":0,"titles":0},{"id":9,"name":"Hugo Torrent","role":"twirler","club":"galeport","age":27,"rating":58,"past":[44,51,56,59,62,62,61],"wins":0,"titles":0},{"id":10,"name":"Juno Tempest","role":"awning","club":"mizzle","age":21,"rating":72,"past":[67],"wins":4,"titles":0},{"id":11,"name":"Arlo Khan","role":"twirler","club":"mizzle","age":28,"rating":66,"past":[62,68,72,76,78,78,76,71],"wins":4,"titles":0},{"id":12,"name":"Cleo Osei","role":"flicker","club":"mizzle","age":20,"rating":58,"past":[],"wins":4,"titles":0},{"id":13,"name":"Tam Trickle","role":"awning","club":"mizzle","age":26,"rating":62,"past":[45,52,58,62,63,64],"wins":0,"titles":0},{"id":14,"name":"Kit Spoke","role":"awning","club":"mizzle","age":22,"rating":67,"past":[52,60],"wins":0,"titles":0},{"id":15,"name":"Mina Rao","role":"awning","club":"thunderby","age":23,"rating":80,"past":[63,70,75],"wins":3,"titles":0},{"id":16,"name":"Dot Ribbs","role":"twirler","club":"thunderby","age":28,"rating":71,"past":[59,65,73,77,79,79,78,75],"wins":3,"titles":0},{"id":17,"name":"Femi Ripple","role":"flicker","club":"thunderby","age":24,"rating":81,"past":[64,71,76,80],"wins":3,"titles":0},{"id":18,"name":"Wren Weiss","role":"flicker","club":"thunderby","age":26,"rating":63,"past":[45,50,54,57,61,61],"wins":0,"titles":0},{"id":19,"name":"Nia Ruiz","role":"twirler","club":"thunderby","age":29,"rating":53,"past":[52,57,61,64,66,68,68,63,59],"wins":0,"titles":0},{"id":20,"name":"Pip Hailey","role":"awning","club":"sopping","age":26,"rating":90,"past":[66,75,83,88,89,89],"wins":3,"titles":0},{"id":21,"name":"Gita Drizzle","role":"twirler","club":"sopping","age":22,"rating":78,"past":[67,74],"wins":3,"titles":0},{"id":22,"name":"Ivo Kowal","role":"flicker","club":"sopping","age":27,"rating":71,"past":[50,58,65,71,75,75,75],"wins":3,"titles":0},{"id":23,"name":"Zeke Slosh","role":"awning","club":"sopping","age":21,"rating":51,"past":[45],"wins":0,"titles":0},{"id":24,"name":"Bram Dampier","role":"twirler","club":"sopping","age":20,"rating":50,"past":[],"wins":0,"titles":0},{"id":25,"name":"Sol Abara","role":"awning","club":"dewhurst","age":24,"rating":79,"past":[54,62,69,74],"wins":5,"titles":0},{"id":26,"name":"Jai Novak","role":"twirler","club":"dewhurst","age":20,"rating":58,"past":[],"wins":5,"titles":0},{"id":27,"name":"Lark Rainford","role":"flicker","club":"dewhurst","age":27,"rating":91,"past":[68,74,82,88,92,93,92],"wins":5,"titles":0},{"id":28,"name":"Cass Brolly","role":"awning","club":"dewhurst","age":21,"rating":51,"past":[45],"wins":0,"titles":0},{"id":29,"name":"Edie Amari","role":"flicker","club":"dewhurst","age":25,"rating":59,"past":[42,49,53,56,59],"wins":0,"titles":0},{"id":30,"name":"Vic Weir","role":"awning","club":"squall","age":23,"rating":79,"past":[63,70,77],"wins":4,"titles":0},{"id":31,"name":"Milo Nimbus","role":"twirler","club":"fogmouth","age":21,"rating":66,"past":[60],"wins":4,"titles":0},{"id":32,"name":"Oona Ito","role":"flicker","club":"fogmouth","age":23,"rating":82,"past":[64,71,78],"wins":4,"titles":0},{"id":33,"name":"Fitz Chen","role":"awning","club":"squall","age":26,"rating":59,"past":[43,51,57,59,63,61],"wins":0,"titles":0},{"id":34,"name":"Hana Spout","role":"flicker","club":"puddleby","age":28,"rating":58,"past":[41,49,56,62,65,63,65,64],"wins":0,"titles":0},{"id":35,"name":"Yara Cloudsley","role":"awning","club":"fogmouth","age":29,"rating":53,"past":[50,58,63,69,70,70,68,65,58],"wins":0,"titles":0},{"id":36,"name":"Ada Berg","role":"twirler","club":"fogmouth","age":20,"rating":69,"past":[],"wins":0,"titles":0},{"id":37,"name":"Rosa Ferrule","role":"flicker","club":"fogmouth","age":27,"rating":81,"past":[63,69,75,78,83,84,84],"wins":0,"titles":0},{"id":38,"name":"Isla Sleet","role":"awning","club":"fogmouth","age":29,"rating":54,"past":[47,56,63,69,73,75,74,69,62],"wins":0,"titles":0},{"id":39,"name":"Kofi Quill","role":"twirler","club":"fogmouth","age":26,"rating":72,"past":[52,58,65,70,72,71],"wins":0,"titles":0}],"picks":{"traded":[[{"year":1,"origin":"fogmouth"},"squall"]],"protections":[]},"season":{"rounds":[[{"host":"puddleby","guest":"fogmouth","rallies":[true,true,true]},{"host":"galeport","guest":"squall","rallies":[false,true,true,false,false]},{"host":"mizzle","guest":"dewhurst","rallies":[false,true,true,true]},{"host":"thunderby","guest":"sopping","rallies":[false,true,false,true,false]}],[{"host":"fogmouth","guest":"galeport","rallies":[false,false,false]},{"host":"puddleby","guest":"mizzle","rallies":[true,true,true]},{"host":"squall","guest":"thunderby","rallies":[false,false,true,false]},{"host":"dewhurst","guest":"sopping","rallies":[true,true,true]}],[{"host":"mizzle","guest":"fogmouth","rallies":[false,true,false,true,true]},{"host":"thunderby","guest":"galeport","rallies":[false,false,false]},{"host":"sopping","guest":"puddleby","rallies":[false,true,false,false]},{"host":"dewhurst","guest":"squall","rallies":[false,true,true,true]}],[{"host":"fogmouth","guest":"thunderby","rallies":[false,false,false]},{"host":"mizzle","guest":"sopping","rallies":[false,true,false,true,true]},{"host":"galeport","guest":"dewhurst","rallies":[true,true,true]},{"host":"puddleby","guest":"squall","rallies":[true,true,false,false,true]}],[{"host":"sopping","guest":"fogmouth","rallies":[false,true,true,false,true]},{"host":"dewhurst","guest":"thunderby","rallies":[true,true,true]},{"host":"squall","guest":"mizzle","rallies":[true,true,true]},{"host":"puddleby","guest":"galeport","rallies":[false,true,true,true]}],[{"host":"fogmouth","guest":"dewhurst","rallies":[true,false,false,false]},{"host":"sopping","guest":"squall","rallies":[false,false,false]},{"host":"thunderby","guest":"puddleby","rallies":[true,true,true]},{"host":"mizzle","guest":"galeport","rallies":[true,false,false,true,false]}],[{"host":"squall","guest":"fogmouth","rallies":[true,true,false,false,true]},{"host":"puddleby","guest":"dewhurst","rallies":[false,false,true,true,false]},{"host":"galeport","guest":"sopping","rallies":[false,false,false]},{"host":"mizzle","guest":"thunderby","rallies":[false,true,false,true,true]}]]},"plans":["hoard","grow","win_now","grow","win_now","grow","hoard","win_now"]},"is_window_open":true,"deals":[{"number":1,"year":1,"round":7,"proposer":"fogmouth","partner":"squall","gave":[{"pick":[{"year":1,"origin":"fogmouth"},1]}],"got":[{"player":{"id":32,"name":"Oona Ito","role":"flicker","club":"squall","age":23,"rating":82,"past":[64,71,78],"wins":4,"titles":0}},{"player":{"id":31,"name":"Milo Nimbus","role":"twirler","club":"squall","age":21,"rating":66,"past":[60],"wins":4,"titles":0}}],"terms":[]},{"number":2,"year":1,"round":7,"proposer":"puddleby","partner":"squall","gave":[{"player":{"id":0,"name":"Dev Gamp","role":"awning","club":"puddleby","age":23,"rating":68,"past":[51,58,66],"wins":5,"titles":0}}],"got":[{"player":{"id":34,"name":"Hana Spout","role":"flicker","club":"squall","age":28,"rating":58,"past":[41,49,56,62,65,63,65,64],"wins":0,"titles":0}}],"terms":[]}],"selections":[],"departures":[{"player":{"id":3,"name":"Ned Pluvia","role":"twirler","club":"puddleby","age":21,"rating":52,"past":[46],"wins":0,"titles":0},"year":1,"exit":"released"},{"player":{"id":4,"name":"Enzo Silva","role":"twirler","club":"puddleby","age":28,"rating":59,"past":[46,54,59,64,66,66,68,63],"wins":0,"titles":0},"year":1,"exit":"released"}],"seasons":[],"settlements":[],"releases":[{"player":{"id":3,"name":"Ned Pluvia","role":"twirler","club":"puddleby","age":21,"rating":52,"past":[46],"wins":0,"titles":0},"place":3,"earlier_bargains":0},{"player":{"id":4,"name":"Enzo Silva","role":"twirler","club":"puddleby","age":28,"rating":59,"past":[46,54,59,64,66,66,68,63],"wins":0,"titles":0},"place":3,"earlier_bargains":0}],"bargains":[{"trade":{"proposer":"puddleby","partner":"squall","gives":[{"player":0}],"gets":[{"player":34}],"terms":[]},"before":{"seed":3,"year":1,"players":[{"id":0,"name":"Dev Gamp","role":"awning","club":"puddleby","age":23,"rating":68,"past":[51,58,66],"wins":5,"titles":0},{"id":1,"name":"Uma Park","role":"twirler","club":"puddleby","age":27,"rating":73,"past":[52,59,63,69,73,72,74],"wins":5,"titles":0},{"id":2,"name":"Lulu Misty","role":"flicker","club":"puddleby","age":25,"rating":89,"past":[72,79,85,88,90],"wins":5,"titles":0},{"id":5,"name":"Gus Varga","role":"awning","club":"galeport","age":22,"rating":77,"past":[61,70],"wins":4,"titles":0},{"id":6,"name":"Xan Oilskin","role":"twirler","club":"galeport","age":27,"rating":72,"past":[50,58,65,69,73,75,75],"wins":4,"titles":0},{"id":7,"name":"Otto Okafor","role":"flicker","club":"galeport","age":23,"rating":71,"past":[50,59,67],"wins":4,"titles":0},{"id":8,"name":"Quin Duarte","role":"awning","club":"galeport","age":23,"rating":70,"past":[51,59,67],"wins":0,"titles":0},{"id":9,"name":"Hugo Torrent","role":"twirler","club":"galeport","age":27,"rating":58,"past":[44,51,56,59,62,62,61],"wins":0,"titles":0},{"id":10,"name":"Juno Tempest","role":"awning","club":"mizzle","age":21,"rating":72,"past":[67],"wins":4,"titles":0},{"id":11,"name":"Arlo Khan","role":"twirler","club":"mizzle","age":28,"rating":66,"past":[62,68,72,76,78,78,76,71],"wins":4,"titles":0},{"id":12,"name":"Cleo Osei","role":"flicker","club":"mizzle","age":20,"rating":58,"past":[],"wins":4,"titles":0},{"id":13,"name":"Tam Trickle","role":"awning","club":"mizzle","age":26,"rating":62,"past":[45,52,58,62,63,64],"wins":0,"titles":0},{"id":14,"name":"Kit Spoke","role":"awning","club":"mizzle","age":22,"rating":67,"past":[52,60],"wins":0,"titles":0},{"id":15,"name":"Mina Rao","role":"awning","club":"thunderby","age":23,"rating":80,"past":[63,70,75],"wins":3,"titles":0},{"id":16,"name":"Dot Ribbs","role":"twirler","club":"thunderby","age":28,"rating":71,"past":[59,65,73,77,79,79,78,75],"wins":3,"titles":0},{"id":17,"name":"Femi Ripple","role":"flicker","club":"thunderby","age":24,"rating":81,"past":[64,71,76,80],"wins":3,"titles":0},{"id":18,"name":"Wren Weiss","role":"flicker","club":"thunderby","age":26,"rating":63,"past":[45,50,54,57,61,61],"wins":0,"titles":0},{"id":19,"name":"Nia Ruiz","role":"twirler","club":"thunderby","age":29,"rating":53,"past":[52,57,61,64,66,68,68,63,59],"wins":0,"titles":0},{"id":20,"name":"Pip Hailey","role":"awning","club":"sopping","age":26,"rating":90,"past":[66,75,83,88,89,89],"wins":3,"titles":0},{"id":21,"name":"Gita Drizzle","role":"twirler","club":"sopping","age":22,"rating":78,"past":[67,74],"wins":3,"titles":0},{"id":22,"name":"Ivo Kowal","role":"flicker","club":"sopping","age":27,"rating":71,"past":[50,58,65,71,75,75,75],"wins":3,"titles":0},{"id":23,"name":"Zeke Slosh","role":"awning","club":"sopping","age":21,"rating":51,"past":[45],"wins":0,"titles":0},{"id":24,"name":"Bram Dampier","role":"twirler","club":"sopping","age":20,"rating":50,"past":[],"wins":0,"titles":0},{"id":25,"name":"Sol Abara","role":"awning","club":"dewhurst","age":24,"rating":79,"past":[54,62,69,74],"wins":5,"titles":0},{"id":26,"name":"Jai Novak","role":"twirler","club":"dewhurst","age":20,"rating":58,"past":[],"wins":5,"titles":0},{"id":27,"name":"Lark Rainford","role":"flicker","club":"dewhurst","age":27,"rating":91,"past":[68,74,82,88,92,93,92],"wins":5,"titles":0},{"id":28,"name":"Cass Brolly","role":"awning","club":"dewhurst","age":21,"rating":51,"past":[45],"wins":0,"titles":0},{"id":29,"name":"Edie Amari","role":"flicker","club":"dewhurst","age":25,"rating":59,"past":[42,49,53,56,59],"wins":0,"titles":0},{"id":30,"name":"Vic Weir","role":"awning","club":"squall","age":23,"rating":79,"past":[63,70,77],"wins":4,"titles":0},{"id":31,"name":"Milo Nimbus","role":"twirler","club":"fogmouth","age":21,"rating":66,"past":[60],"wins":4,"titles":0},{"id":32,"name":"Oona Ito","role":"flicker","club":"fogmouth","age":23,"rating":82,"past":[64,71,78],"wins":4,"titles":0},{"id":33,"name":"Fitz Chen","role":"awning","club":"squall","age":26,"rating":59,"past":[43,51,57,59,63,61],"wins":0,"titles":0},{"id":34,"name":"Hana Spout","role":"flicker","club":"squall","age":28,"rating":58,"past":[41,49,56,62,65,63,65,64],"wins":0,"titles":0},{"id":35,"name":"Yara Cloudsley","role":"awning","club":"fogmouth","age":29,"rating":53,"past":[50,58,63,69,70,70,68,65,58],"wins":0,"titles":0},{"id":36,"name":"Ada Berg","role":"twirler","club":"fogmouth","age":20,"rating":69,"past":[],"wins":0,"titles":0},{"id":37,"name":"Rosa Ferrule","role":"flicker","club":"fogmouth","age":27,"rating":81,"past":[63,69,75,78,83,84,84],"wins":0,"titles":0},{"id":38,"name":"Isla Sleet","role":"awning","club":"fogmouth","age":29,"rating":54,"past":[47,56,63,69,73,75,74,69,62],"wins":0,"titles":0},{"id":39,"name":"Kofi Quill","role":"twirler","club":"fogmouth","age":26,"rating":72,"past":[52,58,65,70,72,71],"wins":0,"titles":0}],"picks":{"traded":[[{"year":1,"origin":"fogmouth"},"squall"]],"protections":[]},"season":{"rounds":[[{"host":"puddleby","guest":"fogmouth","rallies":[true,true,true]},{"host":"galeport","guest":"squall","rallies":[false,true,true,false,false]},{"host":"mizzle","guest":"dewhurst","rallies":[false,true,true,true]},{"host":"thunderby","guest":"sopping","rallies":[false,true,false,true,false]}],[{"host":"fogmouth","guest":"galeport","rallies":[false,false,false]},{"host":"puddleby","guest":"mizzle","rallies":[true,true,true]},{"host":"squall","guest":"thunderby","rallies":[false,false,true,false]},{"host":"dewhurst","guest":"sopping","rallies":[true,true,true]}],[{"host":"mizzle","guest":"fogmouth","rallies":[false,true,false,true,true]},{"host":"thunderby","guest":"galeport","rallies":[false,false,false]},{"host":"sopping","guest":"puddleby","rallies":[false,true,false,false]},{"host":"dewhurst","guest":"squall","rallies":[false,true,true,true]}],[{"host":"fogmouth","guest":"thunderby","rallies":[false,false,false]},{"host":"mizzle","guest":"sopping","rallies":[false,true,false,true,true]},{"host":"galeport","guest":"dewhurst","rallies":[true,true,true]},{"host":"puddleby","guest":"squall","rallies":[true,true,false,false,true]}],[{"host":"sopping","guest":"fogmouth","rallies":[false,true,true,false,true]},{"host":"dewhurst","guest":"thunderby","rallies":[true,true,true]},{"host":"squall","guest":"mizzle","rallies":[true,true,true]},{"host":"puddleby","guest":"galeport","rallies":[false,true,true,true]}],[{"host":"fogmouth","guest":"dewhurst","rallies":[true,false,false,false]},{"host":"sopping","guest":"squall","rallies":[false,false,false]},{"host":"thunderby","guest":"puddleby","rallies":[true,true,true]},{"host":"mizzle","guest":"galeport","rallies":[true,false,false,true,false]}],[{"host":"squall","guest":"fogmouth","rallies":[true,true,false,false,true]},{"host":"puddleby","guest":"dewhurst","rallies":[false,false,true,true,false]},{"host":"galeport","guest":"sopping","rallies":[false,false,false]},{"host":"mizzle","guest":"thunderby","rallies":[false,true,false,true,true]}]]},"plans":["hoard","grow","win_now","grow","win_now","grow","hoard","win_now"]}}]}