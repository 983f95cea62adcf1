{"snails":[
{"id":0,"egg":{"genome":{"rule":{"entries":[false,true,true,true,true,false,false,false]},"mother":{"entries":[false,true,true,false,true,false,false,false]},"father":{"entries":[false,true,false,true,true,false,false,false]},"origins":["mother","father","mother","father","mother","father","mother","father"]},"looks":{"pigment":"chestnut","ground":"cream","form":"cone"},"speckles":[36],"generation":0},"diary":{"age":360,"disturbances":[[250,"feast"],[300,"feast"],[335,"feast"]]}},
{"id":1,"egg":{"genome":{"rule":{"entries":[false,true,false,true,false,true,false,true]},"mother":{"entries":[false,true,false,false,false,true,false,true]},"father":{"entries":[false,true,true,true,false,true,false,true]},"origins":["mother","father","mother","father","mother","father","mother","father"]},"looks":{"pigment":"indigo","ground":"pearl","form":"turban"},"speckles":[0,1,2,3,6,18,19,20,21,24,36,37,38,39,42,54,55,56,57,60],"generation":0},"diary":{"age":360,"disturbances":[]}},
{"id":2,"egg":{"genome":{"rule":{"entries":[false,true,false,false,true,true,false,true]},"mother":{"entries":[false,true,false,true,true,true,false,true]},"father":{"entries":[false,true,true,false,true,true,false,true]},"origins":["mother","father","mother","father","mother","father","mother","father"]},"looks":{"pigment":"ink","ground":"gold","form":"coil"},"speckles":[10,31,52],"generation":0},"diary":{"age":360,"disturbances":[[280,"fast"],[330,"fast"]]}},
{"id":3,"egg":{"genome":{"rule":{"entries":[true,false,false,true,false,false,true,false]},"mother":{"entries":[true,false,false,false,false,false,true,false]},"father":{"entries":[true,false,true,true,false,false,true,false]},"origins":["mother","father","mother","father","mother","father","mother","father"]},"looks":{"pigment":"kelp","ground":"foam","form":"moon"},"speckles":[36],"generation":0},"diary":{"age":360,"disturbances":[]}},
{"id":4,"egg":{"genome":{"rule":{"entries":[false,true,false,true,true,false,true,false]},"mother":{"entries":[false,true,false,false,true,false,true,false]},"father":{"entries":[false,true,true,true,true,false,true,false]},"origins":["mother","father","mother","father","mother","father","mother","father"]},"looks":{"pigment":"plum","ground":"rose","form":"whelk"},"speckles":[0,1,24,25,48,49],"generation":0},"diary":{"age":360,"disturbances":[]}},
{"id":5,"egg":{"genome":{"rule":{"entries":[false,true,true,true,true,true,true,false]},"mother":{"entries":[false,true,true,false,true,true,true,false]},"father":{"entries":[false,true,false,true,true,true,true,false]},"origins":["mother","father","mother","father","mother","father","mother","father"]},"looks":{"pigment":"coral","ground":"apricot","form":"moon"},"speckles":[36],"generation":0},"diary":{"age":150,"disturbances":[[64,"fast"],[96,"feast"],[122,"fast"]]}},
{"id":7,"egg":{"genome":{"rule":{"entries":[false,true,false,true,false,false,false,false]},"mother":{"entries":[false,true,false,true,true,false,false,false]},"father":{"entries":[false,true,false,true,false,true,false,true]},"origins":["father","mother","mother","mother","father","mother","father","mother"]},"looks":{"pigment":"plum","ground":"pearl","form":"cone"},"speckles":[64,44],"parents":{"mother":6,"father":1},"generation":2},"diary":{"age":360,"disturbances":[[90,"feast"],[180,"feast"],[270,"chill"],[360,"chill"]]}},
{"id":8,"egg":{"genome":{"rule":{"entries":[true,true,false,true,false,false,false,false]},"mother":{"entries":[true,false,false,true,false,false,true,false]},"father":{"entries":[false,true,false,true,false,false,false,false]},"origins":["mother","father","father","mother","mother","father","father","father"]},"looks":{"pigment":"plum","ground":"foam","form":"moon"},"speckles":[31,10,70,16,62,2],"parents":{"mother":3,"father":7},"generation":3},"diary":{"age":1,"disturbances":[[1,"fast"]]}}
],"next_id":9}
