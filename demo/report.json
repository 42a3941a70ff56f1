{"score":127,
"words":[
{"text":"Pip","offset":0,"start_ms":2650,"end_ms":2920,"estimated":false},
{"text":"the","offset":4,"start_ms":2960,"end_ms":3230,"estimated":false},
{"text":"mouse","offset":8,"start_ms":3270,"end_ms":3640,"estimated":false},
{"text":"lived","offset":14,"start_ms":3680,"end_ms":4050,"estimated":false},
{"text":"under","offset":20,"start_ms":4090,"end_ms":4460,"estimated":false},
{"text":"the","offset":26,"start_ms":4500,"end_ms":4770,"estimated":false},
{"text":"old","offset":30,"start_ms":4810,"end_ms":5080,"estimated":false},
{"text":"oak","offset":34,"start_ms":5120,"end_ms":5390,"estimated":false},
{"text":"tree","offset":38,"start_ms":5430,"end_ms":5750,"estimated":false},
{"text":"One","offset":44,"start_ms":6390,"end_ms":6660,"estimated":false},
{"text":"morning","offset":48,"start_ms":6700,"end_ms":7170,"estimated":false},
{"text":"she","offset":56,"start_ms":7210,"end_ms":7480,"estimated":false},
{"text":"found","offset":60,"start_ms":9610,"end_ms":9980,"estimated":false},
{"text":"a","offset":66,"start_ms":10020,"end_ms":10190,"estimated":false},
{"text":"bright","offset":68,"start_ms":10230,"end_ms":10650,"estimated":false},
{"text":"red","offset":75,"start_ms":10690,"end_ms":10960,"estimated":false},
{"text":"button","offset":79,"start_ms":11000,"end_ms":11420,"estimated":false},
{"text":"in","offset":86,"start_ms":11460,"end_ms":11680,"estimated":false},
{"text":"the","offset":89,"start_ms":11720,"end_ms":11990,"estimated":false},
{"text":"grass","offset":93,"start_ms":12030,"end_ms":12400,"estimated":false},
{"text":"It","offset":100,"start_ms":12400,"end_ms":12453,"estimated":true},
{"text":"was","offset":103,"start_ms":12453,"end_ms":12506,"estimated":true},
{"text":"round","offset":107,"start_ms":12506,"end_ms":12560,"estimated":true},
{"text":"and","offset":114,"start_ms":12560,"end_ms":12613,"estimated":true},
{"text":"smooth","offset":118,"start_ms":12613,"end_ms":12666,"estimated":true},
{"text":"and","offset":126,"start_ms":12666,"end_ms":12720,"estimated":true},
{"text":"nearly","offset":130,"start_ms":12720,"end_ms":12773,"estimated":true},
{"text":"as","offset":137,"start_ms":12773,"end_ms":12826,"estimated":true},
{"text":"big","offset":140,"start_ms":12826,"end_ms":12880,"estimated":true},
{"text":"as","offset":144,"start_ms":12880,"end_ms":12933,"estimated":true},
{"text":"her","offset":147,"start_ms":12933,"end_ms":12986,"estimated":true},
{"text":"head","offset":151,"start_ms":12986,"end_ms":13040,"estimated":true},
{"text":"What","offset":160,"start_ms":13040,"end_ms":13360,"estimated":false},
{"text":"a","offset":165,"start_ms":13400,"end_ms":13570,"estimated":false},
{"text":"fine","offset":167,"start_ms":13610,"end_ms":13930,"estimated":false},
{"text":"hat","offset":172,"start_ms":13970,"end_ms":14240,"estimated":false},
{"text":"she","offset":180,"start_ms":14280,"end_ms":14550,"estimated":false},
{"text":"said","offset":184,"start_ms":14590,"end_ms":14910,"estimated":false},
{"text":"and","offset":190,"start_ms":14950,"end_ms":15220,"estimated":false},
{"text":"she","offset":194,"start_ms":15260,"end_ms":15530,"estimated":false},
{"text":"put","offset":198,"start_ms":15570,"end_ms":15840,"estimated":false},
{"text":"it","offset":202,"start_ms":15880,"end_ms":16100,"estimated":false},
{"text":"on","offset":205,"start_ms":16140,"end_ms":16360,"estimated":false},
{"text":"Then","offset":209,"start_ms":17000,"end_ms":17320,"estimated":false},
{"text":"Pip","offset":214,"start_ms":17360,"end_ms":17630,"estimated":true},
{"text":"marched","offset":218,"start_ms":17670,"end_ms":18040,"estimated":true},
{"text":"proudly","offset":226,"start_ms":18080,"end_ms":18500,"estimated":true},
{"text":"home","offset":234,"start_ms":18540,"end_ms":18860,"estimated":false},
{"text":"to","offset":239,"start_ms":18900,"end_ms":19120,"estimated":false},
{"text":"show","offset":242,"start_ms":19160,"end_ms":19480,"estimated":false},
{"text":"her","offset":247,"start_ms":19520,"end_ms":19790,"estimated":false},
{"text":"brothers","offset":251,"start_ms":19830,"end_ms":20350,"estimated":false}
],
"passages":[
{"kind":"extra","line":1,"first_word":0,"word_count":0,"start_ms":0,"end_ms":2650,"book":"","heard":"read for you by sam"},
{"kind":"retake","line":2,"first_word":12,"word_count":0,"start_ms":7480,"end_ms":9610,"book":"","heard":"found a bright bread"},
{"kind":"skipped","line":3,"first_word":20,"word_count":12,"start_ms":12400,"end_ms":13040,"book":"It was round and smooth and nearly as big as her head","heard":""},
{"kind":"misheard","line":5,"first_word":44,"word_count":3,"start_ms":17320,"end_ms":18540,"book":"Pip marched proudly","heard":"pit march loudly"}
]}
