{"title":"Laulupeo laulik","format":{"paper":"b5","least_gap":4,"priority":"balanced"},"songs":[
{"id":0,"title":"Ta lendab mesipuu poole","credit":"Juhan Liiv","tempo":72,"blocks":[
{"id":1,"kind":"note","text":"Altos begin, as quietly as so many people can.","forbids_turn":false},
{"id":2,"kind":{"music":{"height":40,"closing_rest":0,"dynamic":"p","opens_repeat":false,"closes_repeat":false,"has_segno":false,"leap":"onward","starts_first_ending":false,"starts_coda":false}},"text":"Ta lendab lillest lillesse","forbids_turn":false},
{"id":3,"kind":{"music":{"height":40,"closing_rest":1,"dynamic":"p","opens_repeat":false,"closes_repeat":false,"has_segno":false,"leap":"onward","starts_first_ending":false,"starts_coda":false}},"text":"ja lendab mesipuu poole;","forbids_turn":false},
{"id":4,"kind":{"music":{"height":40,"closing_rest":0,"dynamic":"mp","opens_repeat":false,"closes_repeat":false,"has_segno":false,"leap":"onward","starts_first_ending":false,"starts_coda":false}},"text":"ja tõuseb kõuepilv ülesse,","forbids_turn":true},
{"id":5,"kind":{"music":{"height":40,"closing_rest":0,"dynamic":"mp","opens_repeat":false,"closes_repeat":false,"has_segno":false,"leap":"onward","starts_first_ending":false,"starts_coda":false}},"text":"ta lendab mesipuu poole.","forbids_turn":false},
{"id":6,"kind":{"music":{"height":40,"closing_rest":0,"dynamic":"mf","opens_repeat":false,"closes_repeat":false,"has_segno":false,"leap":"onward","starts_first_ending":false,"starts_coda":false}},"text":"Ja langevad teele tuhanded;","forbids_turn":false},
{"id":7,"kind":{"music":{"height":40,"closing_rest":0,"dynamic":"mf","opens_repeat":false,"closes_repeat":false,"has_segno":false,"leap":"onward","starts_first_ending":false,"starts_coda":false}},"text":"veel koju jõuavad tuhanded","forbids_turn":false},
{"id":8,"kind":{"music":{"height":40,"closing_rest":0,"dynamic":"mp","opens_repeat":false,"closes_repeat":false,"has_segno":false,"leap":"onward","starts_first_ending":false,"starts_coda":false}},"text":"ja viivad vaeva ja hoole","forbids_turn":true},
{"id":9,"kind":{"music":{"height":40,"closing_rest":4,"dynamic":"p","opens_repeat":false,"closes_repeat":false,"has_segno":false,"leap":"onward","starts_first_ending":false,"starts_coda":false}},"text":"ja lendavad mesipuu poole!","forbids_turn":false},
{"id":10,"kind":{"music":{"height":40,"closing_rest":0,"dynamic":"pp","opens_repeat":false,"closes_repeat":false,"has_segno":false,"leap":"onward","starts_first_ending":false,"starts_coda":false}},"text":"Nii hing, oh hing, sa raskel a’al,","forbids_turn":false},
{"id":11,"kind":{"music":{"height":40,"closing_rest":0,"dynamic":"p","opens_repeat":false,"closes_repeat":false,"has_segno":false,"leap":"onward","starts_first_ending":false,"starts_coda":false}},"text":"kuis õhkad isamaa poole;","forbids_turn":false},
{"id":12,"kind":{"music":{"height":40,"closing_rest":0,"dynamic":"mp","opens_repeat":false,"closes_repeat":false,"has_segno":false,"leap":"onward","starts_first_ending":false,"starts_coda":false}},"text":"kas kodu sa, kas võõral maal,","forbids_turn":false},
{"id":13,"kind":{"music":{"height":40,"closing_rest":1,"dynamic":"mf","opens_repeat":false,"closes_repeat":false,"has_segno":false,"leap":"onward","starts_first_ending":false,"starts_coda":false}},"text":"kuis ihkad isamaa poole!","forbids_turn":false},
{"id":14,"kind":{"music":{"height":54,"closing_rest":0,"dynamic":"f","opens_repeat":false,"closes_repeat":false,"has_segno":false,"leap":"onward","starts_first_ending":false,"starts_coda":false}},"text":"Ja puhugu vastu sull’ surmatuul","forbids_turn":false},
{"id":15,"kind":{"music":{"height":54,"closing_rest":0,"dynamic":"ff","opens_repeat":false,"closes_repeat":false,"has_segno":false,"leap":"onward","starts_first_ending":false,"starts_coda":false}},"text":"ja lennaku vastu sull’ surmakuul:","forbids_turn":false},
{"id":16,"kind":{"music":{"height":54,"closing_rest":0,"dynamic":"f","opens_repeat":true,"closes_repeat":false,"has_segno":false,"leap":"onward","starts_first_ending":false,"starts_coda":false}},"text":"sa unustad surma ja hoole","forbids_turn":false},
{"id":17,"kind":{"music":{"height":54,"closing_rest":0,"dynamic":"p","opens_repeat":false,"closes_repeat":true,"has_segno":false,"leap":"onward","starts_first_ending":false,"starts_coda":false}},"text":"ning tõttad isamaa poole!","forbids_turn":false}]},
{"id":18,"title":"Mu isamaa, mu õnn ja rõõm","credit":"Johann Voldemar Jannsen","tempo":92,"blocks":[
{"id":19,"kind":"note","text":"All stand. The first verse is under the music.","forbids_turn":false},
{"id":20,"kind":{"music":{"height":38,"closing_rest":0,"dynamic":"f","opens_repeat":false,"closes_repeat":false,"has_segno":false,"leap":"onward","starts_first_ending":false,"starts_coda":false}},"text":"Mu isamaa, mu õnn ja rõõm,","forbids_turn":false},
{"id":21,"kind":{"music":{"height":38,"closing_rest":1,"dynamic":"f","opens_repeat":false,"closes_repeat":false,"has_segno":false,"leap":"onward","starts_first_ending":false,"starts_coda":false}},"text":"kui kaunis oled sa!","forbids_turn":false},
{"id":22,"kind":{"music":{"height":38,"closing_rest":0,"dynamic":"mf","opens_repeat":false,"closes_repeat":false,"has_segno":false,"leap":"onward","starts_first_ending":false,"starts_coda":false}},"text":"Ei leia mina iial teal","forbids_turn":false},
{"id":23,"kind":{"music":{"height":38,"closing_rest":0,"dynamic":"mf","opens_repeat":false,"closes_repeat":false,"has_segno":false,"leap":"onward","starts_first_ending":false,"starts_coda":false}},"text":"see suure, laia ilma peal,","forbids_turn":false},
{"id":24,"kind":{"music":{"height":38,"closing_rest":0,"dynamic":"f","opens_repeat":false,"closes_repeat":false,"has_segno":false,"leap":"onward","starts_first_ending":false,"starts_coda":false}},"text":"mis mul nii armas oleks ka,","forbids_turn":true},
{"id":25,"kind":{"music":{"height":38,"closing_rest":1,"dynamic":"ff","opens_repeat":false,"closes_repeat":false,"has_segno":false,"leap":"onward","starts_first_ending":false,"starts_coda":false}},"text":"kui sa, mu isamaa!","forbids_turn":false},
{"id":26,"kind":{"verse":true},"text":"2. Sa oled mind ju sünnitand ja üles kasvatand;\nsind tänan mina alati ja jään sull’ truuiks surmani,\nmul kõige armsam oled sa, mu kallis isamaa!","forbids_turn":false},
{"id":27,"kind":{"verse":true},"text":"3. Su üle Jumal valvaku, mu armas isamaa!\nTa olgu sinu kaitseja ja võtku rohkest õnnista,\nmis iial ette võtad sa, mu kallis isamaa!","forbids_turn":false}]},
{"id":28,"title":"Sind surmani","credit":"Lydia Koidula","tempo":84,"blocks":[
{"id":29,"kind":{"music":{"height":48,"closing_rest":0,"dynamic":"p","opens_repeat":true,"closes_repeat":false,"has_segno":false,"leap":"onward","starts_first_ending":false,"starts_coda":false}},"text":"Sind surmani küll tahan","forbids_turn":false},
{"id":30,"kind":{"music":{"height":48,"closing_rest":0,"dynamic":"p","opens_repeat":false,"closes_repeat":false,"has_segno":false,"leap":"onward","starts_first_ending":false,"starts_coda":false}},"text":"ma kalliks pidada,","forbids_turn":false},
{"id":31,"kind":{"music":{"height":48,"closing_rest":0,"dynamic":"mp","opens_repeat":false,"closes_repeat":false,"has_segno":false,"leap":"onward","starts_first_ending":false,"starts_coda":false}},"text":"mu õitsev Eesti rada,","forbids_turn":false},
{"id":32,"kind":{"music":{"height":48,"closing_rest":0,"dynamic":"mp","opens_repeat":false,"closes_repeat":false,"has_segno":false,"leap":"onward","starts_first_ending":false,"starts_coda":false}},"text":"mu lehkav isamaa!","forbids_turn":false},
{"id":33,"kind":{"music":{"height":48,"closing_rest":0,"dynamic":"mf","opens_repeat":false,"closes_repeat":false,"has_segno":false,"leap":"onward","starts_first_ending":false,"starts_coda":false}},"text":"Mu Eesti vainud, jõed","forbids_turn":false},
{"id":34,"kind":{"music":{"height":48,"closing_rest":1,"dynamic":"mp","opens_repeat":false,"closes_repeat":false,"has_segno":false,"leap":"onward","starts_first_ending":false,"starts_coda":false}},"text":"ja minu emakeel,","forbids_turn":false},
{"id":35,"kind":{"music":{"height":48,"closing_rest":0,"dynamic":"p","opens_repeat":false,"closes_repeat":false,"has_segno":false,"leap":"onward","starts_first_ending":false,"starts_coda":false}},"text":"teid kõrgeks kiita tahan","forbids_turn":true},
{"id":36,"kind":{"music":{"height":48,"closing_rest":0,"dynamic":"pp","opens_repeat":false,"closes_repeat":true,"has_segno":false,"leap":"onward","starts_first_ending":false,"starts_coda":false}},"text":"ma surmatunnil veel!","forbids_turn":false}]},
{"id":37,"title":"Mu isamaa on minu arm","credit":"Lydia Koidula","tempo":60,"blocks":[
{"id":38,"kind":{"music":{"height":42,"closing_rest":0,"dynamic":"p","opens_repeat":false,"closes_repeat":false,"has_segno":false,"leap":"onward","starts_first_ending":false,"starts_coda":false}},"text":"Mu isamaa on minu arm,","forbids_turn":false},
{"id":39,"kind":{"music":{"height":42,"closing_rest":0,"dynamic":"p","opens_repeat":false,"closes_repeat":false,"has_segno":false,"leap":"onward","starts_first_ending":false,"starts_coda":false}},"text":"kel südant annud ma,","forbids_turn":false},
{"id":40,"kind":{"music":{"height":42,"closing_rest":0,"dynamic":"mp","opens_repeat":false,"closes_repeat":false,"has_segno":false,"leap":"onward","starts_first_ending":false,"starts_coda":false}},"text":"sull’ laulan ma, mu ülem õnn,","forbids_turn":false},
{"id":41,"kind":{"music":{"height":42,"closing_rest":0,"dynamic":"mf","opens_repeat":false,"closes_repeat":false,"has_segno":false,"leap":"onward","starts_first_ending":false,"starts_coda":false}},"text":"mu õitsev Eestimaa!","forbids_turn":false},
{"id":42,"kind":{"music":{"height":42,"closing_rest":0,"dynamic":"mf","opens_repeat":false,"closes_repeat":false,"has_segno":false,"leap":"onward","starts_first_ending":false,"starts_coda":false}},"text":"Su valu südames mul keeb,","forbids_turn":false},
{"id":43,"kind":{"music":{"height":42,"closing_rest":0,"dynamic":"mf","opens_repeat":false,"closes_repeat":false,"has_segno":false,"leap":"onward","starts_first_ending":false,"starts_coda":false}},"text":"su õnn ja rõõm mind rõõmsaks teeb,","forbids_turn":true},
{"id":44,"kind":{"music":{"height":42,"closing_rest":0,"dynamic":"f","opens_repeat":false,"closes_repeat":false,"has_segno":false,"leap":"onward","starts_first_ending":false,"starts_coda":false}},"text":"mu isamaa, mu isamaa!","forbids_turn":false},
{"id":45,"kind":{"music":{"height":42,"closing_rest":0,"dynamic":"mp","opens_repeat":false,"closes_repeat":false,"has_segno":false,"leap":"onward","starts_first_ending":false,"starts_coda":false}},"text":"Mu isamaa on minu arm,","forbids_turn":false},
{"id":46,"kind":{"music":{"height":42,"closing_rest":0,"dynamic":"mp","opens_repeat":false,"closes_repeat":false,"has_segno":false,"leap":"onward","starts_first_ending":false,"starts_coda":false}},"text":"ei teda jäta ma,","forbids_turn":false},
{"id":47,"kind":{"music":{"height":42,"closing_rest":0,"dynamic":"mf","opens_repeat":false,"closes_repeat":false,"has_segno":false,"leap":"onward","starts_first_ending":false,"starts_coda":false}},"text":"ja peaksin sada surma ma","forbids_turn":false},
{"id":48,"kind":{"music":{"height":42,"closing_rest":0,"dynamic":"mf","opens_repeat":false,"closes_repeat":false,"has_segno":false,"leap":"onward","starts_first_ending":false,"starts_coda":false}},"text":"see pärast surema!","forbids_turn":false},
{"id":49,"kind":{"music":{"height":42,"closing_rest":0,"dynamic":"mp","opens_repeat":false,"closes_repeat":false,"has_segno":false,"leap":"onward","starts_first_ending":false,"starts_coda":false}},"text":"Kas laimab võõra kadedus,","forbids_turn":false},
{"id":50,"kind":{"music":{"height":42,"closing_rest":0,"dynamic":"mp","opens_repeat":false,"closes_repeat":false,"has_segno":false,"leap":"onward","starts_first_ending":false,"starts_coda":false}},"text":"sa siiski elad südames,","forbids_turn":true},
{"id":51,"kind":{"music":{"height":42,"closing_rest":3,"dynamic":"p","opens_repeat":false,"closes_repeat":false,"has_segno":false,"leap":"onward","starts_first_ending":false,"starts_coda":false}},"text":"mu isamaa, mu isamaa!","forbids_turn":false},
{"id":52,"kind":"note","text":"Slower. Watch the conductor, and not the page.","forbids_turn":false},
{"id":53,"kind":{"music":{"height":42,"closing_rest":0,"dynamic":"pp","opens_repeat":false,"closes_repeat":false,"has_segno":false,"leap":"onward","starts_first_ending":false,"starts_coda":false}},"text":"Mu isamaa on minu arm,","forbids_turn":false},
{"id":54,"kind":{"music":{"height":42,"closing_rest":0,"dynamic":"pp","opens_repeat":false,"closes_repeat":false,"has_segno":false,"leap":"onward","starts_first_ending":false,"starts_coda":false}},"text":"ja tahan puhata,","forbids_turn":false},
{"id":55,"kind":{"music":{"height":42,"closing_rest":0,"dynamic":"p","opens_repeat":false,"closes_repeat":false,"has_segno":false,"leap":"onward","starts_first_ending":false,"starts_coda":false}},"text":"su rüppe heidan unele,","forbids_turn":false},
{"id":56,"kind":{"music":{"height":42,"closing_rest":0,"dynamic":"mp","opens_repeat":false,"closes_repeat":false,"has_segno":false,"leap":"onward","starts_first_ending":false,"starts_coda":false}},"text":"mu püha Eestimaa!","forbids_turn":false},
{"id":57,"kind":{"music":{"height":42,"closing_rest":0,"dynamic":"mf","opens_repeat":false,"closes_repeat":false,"has_segno":false,"leap":"onward","starts_first_ending":false,"starts_coda":false}},"text":"Su linnud und mull’ laulavad,","forbids_turn":false},
{"id":58,"kind":{"music":{"height":42,"closing_rest":0,"dynamic":"f","opens_repeat":false,"closes_repeat":false,"has_segno":false,"leap":"onward","starts_first_ending":false,"starts_coda":false}},"text":"mu põrmust lilled õitsetad,","forbids_turn":true},
{"id":59,"kind":{"music":{"height":42,"closing_rest":0,"dynamic":"ff","opens_repeat":false,"closes_repeat":false,"has_segno":false,"leap":"onward","starts_first_ending":false,"starts_coda":false}},"text":"mu isamaa, mu isamaa!","forbids_turn":false}]}]}
