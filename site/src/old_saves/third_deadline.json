{"league":{"seed":3,"year":3,"players":[{"id":0,"name":"Dev Gamp","role":"awning","club":"thunderby","age":25,"rating":72,"past":[51,58,66,68,70],"wins":0,"titles":0},{"id":1,"name":"Uma Park","role":"twirler","club":"mizzle","age":29,"rating":61,"past":[52,59,63,69,73,72,74,73,66],"wins":20,"titles":0},{"id":2,"name":"Lulu Misty","role":"flicker","club":"mizzle","age":27,"rating":88,"past":[72,79,85,88,90,89,90],"wins":20,"titles":0},{"id":3,"name":"Ned Pluvia","role":"twirler","club":"puddleby","age":23,"rating":63,"past":[46,52,58],"wins":2,"titles":0},{"id":5,"name":"Gus Varga","role":"awning","club":"galeport","age":24,"rating":86,"past":[61,70,77,81],"wins":24,"titles":1},{"id":6,"name":"Xan Oilskin","role":"twirler","club":"galeport","age":29,"rating":61,"past":[50,58,65,69,73,75,75,72,69],"wins":24,"titles":1},{"id":7,"name":"Otto Okafor","role":"flicker","club":"fogmouth","age":25,"rating":73,"past":[50,59,67,71,72],"wins":17,"titles":0},{"id":8,"name":"Quin Duarte","role":"awning","club":"galeport","age":25,"rating":73,"past":[51,59,67,70,73],"wins":0,"titles":1},{"id":9,"name":"Hugo Torrent","role":"twirler","club":"galeport","age":29,"rating":46,"past":[44,51,56,59,62,62,61,58,54],"wins":0,"titles":1},{"id":10,"name":"Juno Tempest","role":"awning","club":"thunderby","age":23,"rating":82,"past":[67,72,78],"wins":7,"titles":0},{"id":11,"name":"Arlo Khan","role":"twirler","club":"mizzle","age":30,"rating":51,"past":[62,68,72,76,78,78,76,71,66,61],"wins":0,"titles":0},{"id":12,"name":"Cleo Osei","role":"flicker","club":"squall","age":22,"rating":69,"past":[58,65],"wins":13,"titles":0},{"id":13,"name":"Tam Trickle","role":"awning","club":"mizzle","age":28,"rating":56,"past":[45,52,58,62,63,64,62,59],"wins":0,"titles":0},{"id":14,"name":"Kit Spoke","role":"awning","club":"mizzle","age":24,"rating":75,"past":[52,60,67,72],"wins":20,"titles":0},{"id":15,"name":"Mina Rao","role":"awning","club":"squall","age":25,"rating":86,"past":[63,70,75,80,84],"wins":20,"titles":0},{"id":16,"name":"Dot Ribbs","role":"twirler","club":"thunderby","age":30,"rating":53,"past":[59,65,73,77,79,79,78,75,71,63],"wins":18,"titles":0},{"id":17,"name":"Femi Ripple","role":"flicker","club":"thunderby","age":26,"rating":78,"past":[64,71,76,80,81,79],"wins":18,"titles":0},{"id":18,"name":"Wren Weiss","role":"flicker","club":"thunderby","age":28,"rating":53,"past":[45,50,54,57,61,61,63,59],"wins":0,"titles":0},{"id":20,"name":"Pip Hailey","role":"awning","club":"dewhurst","age":28,"rating":80,"past":[66,75,83,88,89,89,90,85],"wins":27,"titles":1},{"id":21,"name":"Gita Drizzle","role":"twirler","club":"sopping","age":24,"rating":85,"past":[67,74,78,80],"wins":27,"titles":1},{"id":23,"name":"Zeke Slosh","role":"awning","club":"thunderby","age":23,"rating":62,"past":[45,51,59],"wins":0,"titles":1},{"id":24,"name":"Bram Dampier","role":"twirler","club":"sopping","age":22,"rating":63,"past":[50,57],"wins":0,"titles":1},{"id":25,"name":"Sol Abara","role":"awning","club":"sopping","age":26,"rating":83,"past":[54,62,69,74,79,81],"wins":14,"titles":0},{"id":26,"name":"Jai Novak","role":"twirler","club":"dewhurst","age":22,"rating":69,"past":[58,64],"wins":14,"titles":0},{"id":27,"name":"Lark Rainford","role":"flicker","club":"dewhurst","age":29,"rating":79,"past":[68,74,82,88,92,93,92,91,85],"wins":14,"titles":0},{"id":28,"name":"Cass Brolly","role":"awning","club":"dewhurst","age":23,"rating":62,"past":[45,51,57],"wins":0,"titles":0},{"id":30,"name":"Vic Weir","role":"awning","club":"squall","age":25,"rating":83,"past":[63,70,77,79,82],"wins":19,"titles":0},{"id":31,"name":"Milo Nimbus","role":"twirler","club":"squall","age":23,"rating":73,"past":[60,66,71],"wins":8,"titles":0},{"id":32,"name":"Oona Ito","role":"flicker","club":"galeport","age":25,"rating":81,"past":[64,71,78,82,83],"wins":24,"titles":1},{"id":33,"name":"Fitz Chen","role":"awning","club":"squall","age":28,"rating":54,"past":[43,51,57,59,63,61,59,57],"wins":0,"titles":0},{"id":34,"name":"Hana Spout","role":"flicker","club":"squall","age":30,"rating":44,"past":[41,49,56,62,65,63,65,64,58,51],"wins":2,"titles":0},{"id":36,"name":"Ada Berg","role":"twirler","club":"puddleby","age":22,"rating":84,"past":[69,78],"wins":17,"titles":0},{"id":37,"name":"Rosa Ferrule","role":"flicker","club":"sopping","age":29,"rating":73,"past":[63,69,75,78,83,84,84,81,77],"wins":17,"titles":0},{"id":39,"name":"Kofi Quill","role":"twirler","club":"fogmouth","age":28,"rating":65,"past":[52,58,65,70,72,71,72,69],"wins":12,"titles":0},{"id":40,"name":"Bea Haddad","role":"awning","club":"squall","age":21,"rating":85,"past":[77],"wins":2,"titles":0},{"id":41,"name":"Dev Zephyr","role":"awning","club":"puddleby","age":21,"rating":73,"past":[67],"wins":0,"titles":0},{"id":42,"name":"Uma Gutter","role":"twirler","club":"puddleby","age":21,"rating":71,"past":[62],"wins":0,"titles":0},{"id":43,"name":"Lulu Diallo","role":"awning","club":"sopping","age":21,"rating":63,"past":[56],"wins":0,"titles":0},{"id":44,"name":"Ned Mackintosh","role":"flicker","club":"thunderby","age":21,"rating":63,"past":[55],"wins":0,"titles":0},{"id":45,"name":"Enzo Eaves","role":"awning","club":"puddleby","age":21,"rating":58,"past":[51],"wins":0,"titles":0},{"id":46,"name":"Gus Yilmaz","role":"flicker","club":"fogmouth","age":21,"rating":54,"past":[46],"wins":0,"titles":0},{"id":47,"name":"Xan Lind","role":"awning","club":"sopping","age":21,"rating":54,"past":[46],"wins":0,"titles":0},{"id":48,"name":"Otto Deluge","role":"awning","club":"puddleby","age":20,"rating":68,"past":[],"wins":0,"titles":0},{"id":49,"name":"Quin Wellington","role":"awning","club":"fogmouth","age":20,"rating":63,"past":[],"wins":4,"titles":0},{"id":50,"name":"Hugo Sato","role":"awning","club":"dewhurst","age":20,"rating":60,"past":[],"wins":0,"titles":0},{"id":51,"name":"Juno Tanaka","role":"twirler","club":"fogmouth","age":20,"rating":56,"past":[],"wins":0,"titles":0},{"id":52,"name":"Arlo Cirrus","role":"twirler","club":"puddleby","age":20,"rating":55,"past":[],"wins":0,"titles":0},{"id":53,"name":"Cleo Fontaine","role":"flicker","club":"dewhurst","age":20,"rating":50,"past":[],"wins":0,"titles":0},{"id":54,"name":"Tam Mbeki","role":"flicker","club":"galeport","age":20,"rating":49,"past":[],"wins":0,"titles":0},{"id":55,"name":"Kit Thimble","role":"flicker","club":"mizzle","age":20,"rating":48,"past":[],"wins":0,"titles":0}],"picks":{"traded":[[{"year":2,"origin":"puddleby"},"mizzle"],[{"year":1,"origin":"mizzle"},"puddleby"],[{"year":2,"origin":"mizzle"},"puddleby"],[{"year":3,"origin":"mizzle"},"fogmouth"],[{"year":1,"origin":"fogmouth"},"puddleby"],[{"year":1,"origin":"puddleby"},"squall"],[{"year":4,"origin":"galeport"},"fogmouth"],[{"year":4,"origin":"thunderby"},"fogmouth"],[{"year":2,"origin":"thunderby"},"fogmouth"],[{"year":4,"origin":"sopping"},"thunderby"],[{"year":5,"origin":"sopping"},"dewhurst"],[{"year":3,"origin":"squall"},"puddleby"],[{"year":4,"origin":"squall"},"puddleby"],[{"year":5,"origin":"squall"},"puddleby"]]},"season":{"rounds":[[{"host":"puddleby","guest":"fogmouth","rallies":[false,true,false,false]},{"host":"galeport","guest":"squall","rallies":[true,true,true]},{"host":"mizzle","guest":"dewhurst","rallies":[true,true,false,true]},{"host":"thunderby","guest":"sopping","rallies":[true,false,true,false,true]}],[{"host":"fogmouth","guest":"galeport","rallies":[true,true,false,true]},{"host":"puddleby","guest":"mizzle","rallies":[true,false,true,false,true]},{"host":"squall","guest":"thunderby","rallies":[false,true,false,true,false]},{"host":"dewhurst","guest":"sopping","rallies":[false,false,true,false]}],[{"host":"mizzle","guest":"fogmouth","rallies":[true,true,false,false,true]},{"host":"thunderby","guest":"galeport","rallies":[false,true,false,true,false]},{"host":"sopping","guest":"puddleby","rallies":[false,true,true,false,false]},{"host":"dewhurst","guest":"squall","rallies":[false,false,false]}],[{"host":"fogmouth","guest":"thunderby","rallies":[false,true,true,true]},{"host":"mizzle","guest":"sopping","rallies":[false,true,false,false]},{"host":"galeport","guest":"dewhurst","rallies":[true,true,true]},{"host":"puddleby","guest":"squall","rallies":[true,false,true,true]}],[{"host":"sopping","guest":"fogmouth","rallies":[true,true,false,true]},{"host":"dewhurst","guest":"thunderby","rallies":[false,false,false]},{"host":"squall","guest":"mizzle","rallies":[false,false,true,true,false]},{"host":"puddleby","guest":"galeport","rallies":[true,true,true]}],[{"host":"fogmouth","guest":"dewhurst","rallies":[false,false,false]},{"host":"sopping","guest":"squall","rallies":[true,true,false,true]},{"host":"thunderby","guest":"puddleby","rallies":[false,false,false]},{"host":"mizzle","guest":"galeport","rallies":[false,true,false,false]}],[{"host":"squall","guest":"fogmouth","rallies":[true,false,true,false,false]},{"host":"puddleby","guest":"dewhurst","rallies":[true,false,false,true,true]},{"host":"galeport","guest":"sopping","rallies":[false,true,false,false]},{"host":"mizzle","guest":"thunderby","rallies":[true,false,false,true,false]}]]},"plans":["hoard","win_now","grow","hoard","win_now","hoard","win_now","grow"]},"is_window_open":true,"deals":[{"number":1,"year":1,"round":0,"proposer":"puddleby","partner":"mizzle","gave":[{"player":{"id":2,"name":"Lulu Misty","role":"flicker","club":"puddleby","age":25,"rating":89,"past":[72,79,85,88,90],"wins":0,"titles":0}},{"player":{"id":1,"name":"Uma Park","role":"twirler","club":"puddleby","age":27,"rating":73,"past":[52,59,63,69,73,72,74],"wins":0,"titles":0}},{"pick":[{"year":2,"origin":"puddleby"},5]}],"got":[{"pick":[{"year":1,"origin":"mizzle"},1]},{"player":{"id":10,"name":"Juno Tempest","role":"awning","club":"mizzle","age":21,"rating":72,"past":[67],"wins":0,"titles":0}},{"pick":[{"year":2,"origin":"mizzle"},3]},{"player":{"id":12,"name":"Cleo Osei","role":"flicker","club":"mizzle","age":20,"rating":58,"past":[],"wins":0,"titles":0}},{"pick":[{"year":3,"origin":"mizzle"},4]}]},{"number":2,"year":1,"round":7,"proposer":"fogmouth","partner":"squall","gave":[{"pick":[{"year":1,"origin":"fogmouth"},2]}],"got":[{"player":{"id":32,"name":"Oona Ito","role":"flicker","club":"squall","age":23,"rating":82,"past":[64,71,78],"wins":6,"titles":0}}]},{"number":3,"year":1,"round":7,"proposer":"puddleby","partner":"squall","gave":[{"pick":[{"year":1,"origin":"puddleby"},1]},{"player":{"id":4,"name":"Enzo Silva","role":"twirler","club":"puddleby","age":28,"rating":59,"past":[46,54,59,64,66,66,68,63],"wins":0,"titles":0}}],"got":[{"player":{"id":30,"name":"Vic Weir","role":"awning","club":"squall","age":23,"rating":79,"past":[63,70,77],"wins":6,"titles":0}},{"pick":[{"year":1,"origin":"fogmouth"},2]}]},{"number":4,"year":2,"round":0,"proposer":"galeport","partner":"fogmouth","gave":[{"pick":[{"year":4,"origin":"galeport"},5]},{"player":{"id":7,"name":"Otto Okafor","role":"flicker","club":"galeport","age":24,"rating":72,"past":[50,59,67,71],"wins":9,"titles":0}},{"player":{"id":46,"name":"Gus Yilmaz","role":"flicker","club":"galeport","age":20,"rating":46,"past":[],"wins":0,"titles":0}}],"got":[{"player":{"id":32,"name":"Oona Ito","role":"flicker","club":"fogmouth","age":24,"rating":83,"past":[64,71,78,82],"wins":9,"titles":0}}]},{"number":5,"year":2,"round":0,"proposer":"puddleby","partner":"fogmouth","gave":[{"pick":[{"year":3,"origin":"mizzle"},5]},{"player":{"id":10,"name":"Juno Tempest","role":"awning","club":"puddleby","age":22,"rating":78,"past":[67,72],"wins":0,"titles":0}}],"got":[{"player":{"id":36,"name":"Ada Berg","role":"twirler","club":"fogmouth","age":21,"rating":78,"past":[69],"wins":0,"titles":0}},{"player":{"id":37,"name":"Rosa Ferrule","role":"flicker","club":"fogmouth","age":28,"rating":77,"past":[63,69,75,78,83,84,84,81],"wins":1,"titles":0}}]},{"number":6,"year":2,"round":7,"proposer":"thunderby","partner":"fogmouth","gave":[{"pick":[{"year":4,"origin":"thunderby"},4]},{"pick":[{"year":2,"origin":"thunderby"},4]}],"got":[{"player":{"id":10,"name":"Juno Tempest","role":"awning","club":"fogmouth","age":22,"rating":78,"past":[67,72],"wins":3,"titles":0}}]},{"number":7,"year":2,"round":7,"proposer":"puddleby","partner":"sopping","gave":[{"player":{"id":37,"name":"Rosa Ferrule","role":"flicker","club":"puddleby","age":28,"rating":77,"past":[63,69,75,78,83,84,84,81],"wins":7,"titles":0}}],"got":[{"pick":[{"year":4,"origin":"sopping"},4]},{"player":{"id":23,"name":"Zeke Slosh","role":"awning","club":"sopping","age":22,"rating":59,"past":[45,51],"wins":0,"titles":1}}]},{"number":8,"year":3,"round":0,"proposer":"puddleby","partner":"thunderby","gave":[{"pick":[{"year":4,"origin":"sopping"},5]},{"player":{"id":0,"name":"Dev Gamp","role":"awning","club":"puddleby","age":25,"rating":72,"past":[51,58,66,68,70],"wins":0,"titles":0}},{"player":{"id":23,"name":"Zeke Slosh","role":"awning","club":"puddleby","age":23,"rating":62,"past":[45,51,59],"wins":0,"titles":1}}],"got":[{"player":{"id":15,"name":"Mina Rao","role":"awning","club":"thunderby","age":25,"rating":86,"past":[63,70,75,80,84],"wins":14,"titles":0}}]},{"number":9,"year":3,"round":7,"proposer":"sopping","partner":"dewhurst","gave":[{"pick":[{"year":5,"origin":"sopping"},5]},{"player":{"id":20,"name":"Pip Hailey","role":"awning","club":"sopping","age":28,"rating":80,"past":[66,75,83,88,89,89,90,85],"wins":27,"titles":1}},{"player":{"id":53,"name":"Cleo Fontaine","role":"flicker","club":"sopping","age":20,"rating":50,"past":[],"wins":0,"titles":0}}],"got":[{"player":{"id":25,"name":"Sol Abara","role":"awning","club":"dewhurst","age":26,"rating":83,"past":[54,62,69,74,79,81],"wins":14,"titles":0}},{"player":{"id":43,"name":"Lulu Diallo","role":"awning","club":"dewhurst","age":21,"rating":63,"past":[56],"wins":0,"titles":0}}]},{"number":10,"year":3,"round":7,"proposer":"puddleby","partner":"squall","gave":[{"player":{"id":12,"name":"Cleo Osei","role":"flicker","club":"puddleby","age":22,"rating":69,"past":[58,65],"wins":13,"titles":0}},{"player":{"id":15,"name":"Mina Rao","role":"awning","club":"puddleby","age":25,"rating":86,"past":[63,70,75,80,84],"wins":20,"titles":0}},{"player":{"id":30,"name":"Vic Weir","role":"awning","club":"puddleby","age":25,"rating":83,"past":[63,70,77,79,82],"wins":19,"titles":0}}],"got":[{"pick":[{"year":3,"origin":"squall"},1]},{"player":{"id":48,"name":"Otto Deluge","role":"awning","club":"squall","age":20,"rating":68,"past":[],"wins":0,"titles":0}},{"pick":[{"year":4,"origin":"squall"},4]},{"player":{"id":42,"name":"Uma Gutter","role":"twirler","club":"squall","age":21,"rating":71,"past":[62],"wins":0,"titles":0}},{"pick":[{"year":5,"origin":"squall"},5]}]}],"selections":[{"turn":{"position":1,"pick":{"year":1,"origin":"puddleby"},"club":"squall"},"prospect":{"id":40,"name":"Bea Haddad","role":"awning","rating":77}},{"turn":{"position":2,"pick":{"year":1,"origin":"fogmouth"},"club":"puddleby"},"prospect":{"id":41,"name":"Dev Zephyr","role":"awning","rating":67}},{"turn":{"position":3,"pick":{"year":1,"origin":"squall"},"club":"squall"},"prospect":{"id":42,"name":"Uma Gutter","role":"twirler","rating":62}},{"turn":{"position":4,"pick":{"year":1,"origin":"dewhurst"},"club":"dewhurst"},"prospect":{"id":43,"name":"Lulu Diallo","role":"awning","rating":56}},{"turn":{"position":5,"pick":{"year":1,"origin":"thunderby"},"club":"thunderby"},"prospect":{"id":44,"name":"Ned Mackintosh","role":"flicker","rating":55}},{"turn":{"position":6,"pick":{"year":1,"origin":"mizzle"},"club":"puddleby"},"prospect":{"id":45,"name":"Enzo Eaves","role":"awning","rating":51}},{"turn":{"position":7,"pick":{"year":1,"origin":"galeport"},"club":"galeport"},"prospect":{"id":46,"name":"Gus Yilmaz","role":"flicker","rating":46}},{"turn":{"position":8,"pick":{"year":1,"origin":"sopping"},"club":"sopping"},"prospect":{"id":47,"name":"Xan Lind","role":"awning","rating":46}},{"turn":{"position":1,"pick":{"year":2,"origin":"squall"},"club":"squall"},"prospect":{"id":48,"name":"Otto Deluge","role":"awning","rating":68}},{"turn":{"position":2,"pick":{"year":2,"origin":"fogmouth"},"club":"fogmouth"},"prospect":{"id":49,"name":"Quin Wellington","role":"awning","rating":63}},{"turn":{"position":3,"pick":{"year":2,"origin":"dewhurst"},"club":"dewhurst"},"prospect":{"id":50,"name":"Hugo Sato","role":"awning","rating":60}},{"turn":{"position":4,"pick":{"year":2,"origin":"thunderby"},"club":"fogmouth"},"prospect":{"id":51,"name":"Juno Tanaka","role":"twirler","rating":56}},{"turn":{"position":5,"pick":{"year":2,"origin":"mizzle"},"club":"puddleby"},"prospect":{"id":52,"name":"Arlo Cirrus","role":"twirler","rating":55}},{"turn":{"position":6,"pick":{"year":2,"origin":"sopping"},"club":"sopping"},"prospect":{"id":53,"name":"Cleo Fontaine","role":"flicker","rating":50}},{"turn":{"position":7,"pick":{"year":2,"origin":"galeport"},"club":"galeport"},"prospect":{"id":54,"name":"Tam Mbeki","role":"flicker","rating":49}},{"turn":{"position":8,"pick":{"year":2,"origin":"puddleby"},"club":"mizzle"},"prospect":{"id":55,"name":"Kit Thimble","role":"flicker","rating":48}}],"departures":[{"player":{"id":19,"name":"Nia Ruiz","role":"twirler","club":"thunderby","age":30,"rating":46,"past":[52,57,61,64,66,68,68,63,59,53],"wins":0,"titles":0},"year":2,"exit":"retired"},{"player":{"id":35,"name":"Yara Cloudsley","role":"awning","club":"fogmouth","age":30,"rating":46,"past":[50,58,63,69,70,70,68,65,58,53],"wins":0,"titles":0},"year":2,"exit":"retired"},{"player":{"id":38,"name":"Isla Sleet","role":"awning","club":"fogmouth","age":30,"rating":48,"past":[47,56,63,69,73,75,74,69,62,54],"wins":5,"titles":0},"year":2,"exit":"retired"},{"player":{"id":22,"name":"Ivo Kowal","role":"flicker","club":"sopping","age":29,"rating":61,"past":[50,58,65,71,75,75,75,71,66],"wins":17,"titles":1},"year":3,"exit":"released"},{"player":{"id":29,"name":"Edie Amari","role":"flicker","club":"dewhurst","age":27,"rating":57,"past":[42,49,53,56,59,59,58],"wins":0,"titles":0},"year":3,"exit":"released"},{"player":{"id":4,"name":"Enzo Silva","role":"twirler","club":"squall","age":30,"rating":46,"past":[46,54,59,64,66,66,68,63,59,55],"wins":0,"titles":0},"year":3,"exit":"released"}],"seasons":[{"year":1,"standings":["sopping","galeport","mizzle","thunderby","dewhurst","squall","fogmouth","puddleby"],"champion":"sopping"},{"year":2,"standings":["puddleby","galeport","sopping","mizzle","thunderby","dewhurst","fogmouth","squall"],"champion":"galeport"}]}
