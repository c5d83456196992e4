voltage_v,center_deflection_um,narrowest_gap_um,branch
0,0,20.000000,stable
20.683726,0.0080000000,19.992000,stable
41.324024,0.031990400,19.968010,stable
61.870739,0.071926419,19.928074,stable
82.274811,0.12772503,19.872275,stable
102.48782,0.19926522,19.800735,stable
122.46223,0.28638845,19.713612,stable
142.15162,0.38889923,19.611101,stable
161.51087,0.50656583,19.493434,stable
180.49645,0.63912119,19.360879,stable
199.06652,0.78626386,19.213736,stable
217.18122,0.94765925,19.052341,stable
234.80278,1.1229408,18.877059,stable
251.89570,1.3117114,18.688289,stable
268.42693,1.5135449,18.486455,stable
284.36594,1.7279878,18.272012,stable
299.68488,1.9545607,18.045439,stable
314.35867,2.1927605,17.807239,stable
328.36508,2.4420619,17.557938,stable
341.68475,2.7019194,17.298081,stable
354.30131,2.9717694,17.028231,stable
366.20134,3.2510324,16.748968,stable
377.37439,3.5391146,16.460885,stable
387.81298,3.8354106,16.164589,stable
397.51259,4.1393049,15.860695,stable
406.47157,4.4501745,15.549826,stable
414.53842,4.7611710,15.238829,stable
421.63984,5.0659476,14.934052,stable
427.88010,5.3646286,14.635371,stable
433.34835,5.6573360,14.342664,stable
438.12165,5.9441893,14.055811,stable
442.26716,6.2253055,13.774694,stable
445.84390,6.5007994,13.499201,stable
448.90403,6.7707834,13.229217,stable
451.49395,7.0353678,12.964632,stable
453.65517,7.2946604,12.705340,stable
455.42495,7.5487672,12.451233,stable
456.83690,7.7977919,12.202208,stable
457.92144,8.0418360,11.958164,stable
458.70620,8.2809993,11.719001,stable
459.21635,8.5153793,11.484621,stable
459.47487,8.7450717,11.254928,stable
459.51808,8.8859706,11.114029,stable
459.50280,8.9701703,11.029830,unstable
459.31943,9.1907669,10.809233,unstable
458.94253,9.4069516,10.593048,unstable
458.38841,9.6188125,10.381187,unstable
457.67217,9.8264363,10.173564,unstable
456.80771,10.029908,9.9700925,unstable
455.80793,10.229309,9.7706906,unstable
454.68473,10.424723,9.5752768,unstable
453.44920,10.616229,9.3837713,unstable
452.11158,10.803904,9.1960958,unstable
450.68141,10.987826,9.0121739,unstable
449.16755,11.168070,8.8319304,unstable
447.57825,11.344708,8.6552918,unstable
445.92119,11.517814,8.4821860,unstable
444.20351,11.687458,8.3125423,unstable
442.43188,11.853709,8.1462914,unstable
440.61252,12.016634,7.9833656,unstable
438.75121,12.176302,7.8236983,unstable
436.85337,12.332776,7.6672243,unstable
434.92405,12.486120,7.5138798,unstable
432.96796,12.636398,7.3636022,unstable
430.98949,12.783670,7.2163302,unstable
428.99275,12.927996,7.0720036,unstable
426.98159,13.069436,6.9305635,unstable
424.95958,13.208048,6.7919522,unstable
422.93006,13.343887,6.6561132,unstable
420.89616,13.477009,6.5229909,unstable
418.86079,13.607469,6.3925311,unstable
416.82668,13.735320,6.2646805,unstable
414.79635,13.860613,6.1393869,unstable
412.77218,13.983401,6.0165991,unstable
410.75636,14.103733,5.8962672,unstable
408.75096,14.221658,5.7783418,unstable
406.75788,14.337225,5.6627750,unstable
404.77890,14.450481,5.5495195,unstable
402.81568,14.561471,5.4385291,unstable
400.86976,14.670241,5.3297585,unstable
398.94256,14.776837,5.2231633,unstable
397.03539,14.881300,5.1187001,unstable
395.14949,14.983674,5.0163261,unstable
393.28597,15.084000,4.9159996,unstable
391.44589,15.182320,4.8176796,unstable
389.63021,15.278674,4.7213260,unstable
387.83980,15.373101,4.6268995,unstable
386.07548,15.465639,4.5343615,unstable
384.33798,15.556326,4.4436742,unstable
382.62798,15.645199,4.3548007,unstable
380.94609,15.732295,4.2677047,unstable
379.29287,15.817649,4.1823506,unstable
377.66881,15.901296,4.0987036,unstable
376.07436,15.983270,4.0167296,unstable
374.50992,16.063605,3.9363950,unstable
372.97583,16.142333,3.8576671,unstable
371.47241,16.219486,3.7805137,unstable
369.99992,16.295097,3.7049034,unstable
368.55857,16.369195,3.6308054,unstable
367.14856,16.441811,3.5581893,unstable
365.77004,16.512975,3.4870255,unstable
364.42313,16.582715,3.4172850,unstable
363.10789,16.651061,3.3489393,unstable
361.82440,16.718040,3.2819605,unstable
360.57267,16.783679,3.2163213,unstable
359.35270,16.848005,3.1519949,unstable
358.16446,16.911045,3.0889550,unstable
357.00790,16.972824,3.0271759,unstable
355.88292,17.033368,2.9666323,unstable
354.78944,17.092700,2.9072997,unstable
353.72733,17.150846,2.8491537,unstable
352.69644,17.207829,2.7921706,unstable
351.69660,17.263673,2.7363272,unstable
