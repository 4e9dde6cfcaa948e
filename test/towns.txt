1 3 d1262d30
2 3 bda13d2c
3 4 56a38b37
4 6 d1a651de
5 6 010bc3a9
6 6 b4788c50
7 5 ee27d360
8 7 7b650ba2
9 8 ff72dd5a
10 5 5a0a9729
11 5 dad86129
12 6 c23aea0b
13 8 50c97aae
14 7 3ca02eec
15 9 ec968000
16 9 a5c7df7b
17 7 8bf1bc35
18 9 a939d24c
19 13 6074a0d0
20 10 d05a1b89
21 13 1a9b5ce5
22 11 dc96424d
23 10 17719745
24 10 abc897c9
25 8 4f6bb2b2
26 8 5bd0980a
27 11 f39b6b85
28 9 149c223c
29 9 fbe3ddc4
30 10 c1da4a1c
31 10 721180a7
32 9 1feabaef
33 10 baa4cefe
34 12 9200cb4b
35 12 47f6411c
36 10 a76fa801
37 8 013e7ecb
38 9 6bd0cc4d
39 11 542d685b
40 11 dfa0cc60
41 10 ba823b7e
42 11 eceddb02
43 9 77f4af11
44 9 2aea9569
45 10 a2b4a6c2
46 10 a55f21ea
47 11 208dbb34
48 8 a1ff4e1a
49 9 59b64182
50 10 3a72c6fd
51 10 ea573bd2
52 9 03550855
53 10 c85ddb01
54 10 6fb81250
55 10 a7ed372b
56 8 ae8c8fde
57 11 0562a04d
58 11 e3fbc894
59 10 9f9c782b
60 10 78c484ee
61 12 ca60b72b
62 12 bd457bfb
63 10 580ecc3d
64 12 14ff19f0
65 9 ece1bf7b
66 12 2edd47c9
67 9 795ea755
68 8 40392b38
69 9 ebeb85f6
70 10 2cca1943
71 11 2ffbb93b
72 9 361d0a2b
73 10 3b1c0146
74 10 771ab9de
75 9 a7afe8a1
76 8 6c8fc823
77 9 5d27fadd
78 9 33ae695d
79 9 7f248ade
80 9 46d795f1
81 8 b8b082d3
82 10 c7c38d8c
83 8 969c09f0
84 9 949a16bf
85 11 5e3c1a1d
86 11 5a671886
87 10 d144dde8
88 9 20630e5d
89 9 205dcfde
90 9 260ee7e8
91 12 2d0bc6e4
92 10 a106275d
93 10 75d9ba11
94 12 b51f52b0
95 9 dfb383d6
96 12 fbcd0ca1
97 14 92f24d07
98 9 1d314d86
99 8 bb24c119
100 11 45964baf
101 9 208ffd0a
102 9 4faa2f6e
103 11 da8f4348
104 7 b8ef95d3
105 13 aa8c5a71
106 10 9d8a8bfe
107 12 35b810bd
108 9 d84658ab
109 9 ef40ba6f
110 10 5919344e
111 11 f947e755
112 11 cd32ad4f
113 10 3a4bb732
114 9 d012c7bf
115 8 20abd804
116 11 1f76d7e0
117 9 a3c02512
118 11 00ba25f6
119 8 f035ac56
120 9 0f0ed62b
121 9 353297ba
122 8 0fe4f8cc
123 11 aabd24ff
124 9 c75a1448
125 11 584d4fa2
126 9 785e2b02
127 9 ddfcc9b4
128 9 41141c8f
129 11 5a59b3ff
130 8 1c7224bf
131 10 36432365
132 9 1371f089
133 9 406ac013
134 12 eb48a6a6
135 9 e12df2cb
136 8 1a2ddc45
137 11 d4d81c7c
138 7 b90944c1
139 9 36cbd2f6
140 10 39b80969
141 9 ba930dd7
142 9 8c6f19d9
143 11 0e61e3dc
144 9 d0d97c6d
145 9 06c927b3
146 12 49accf26
147 9 4c61d62b
148 10 d3df0639
149 10 f08db9a9
150 10 bcef530c
151 10 071510fb
152 8 c6f6edba
153 10 90353838
154 11 3426d745
155 12 834b7415
156 10 44d1165c
157 10 cac78593
158 9 dc3c3481
159 10 e87b0c6f
160 9 e9eaa271
161 11 da11e751
162 10 fc31a951
163 10 7046b0b2
164 8 f73d7522
165 9 b0bf81ee
166 11 d8dba352
167 10 23740963
168 9 1d834865
169 9 6fd01435
170 12 bc5db0c6
171 10 6a3d8ece
172 10 fdba1fb5
173 9 fafd7de2
174 11 96589854
175 9 13fb78f5
176 12 e68d6f5b
177 9 40c9cae0
178 11 14d068b6
179 9 395f7851
180 10 f368c8fc
181 9 669e9685
182 13 6efd313f
183 10 9b3ef943
184 9 25d87eb8
185 10 1672e107
186 9 4208f98f
187 9 32c2b6de
188 10 a6e310ce
189 10 84610167
190 10 2485c212
191 9 7e61960b
192 10 646617cb
193 10 623e5178
194 11 5f959834
195 9 397216d2
196 9 148c1116
197 10 7bfb4370
198 8 6924dc31
199 10 f9f4f7ec
200 8 1a23b118
201 8 552084a9
202 10 208bf5dc
203 11 4f3489ed
204 10 da9d48e6
205 9 8a771f41
206 9 f87718d1
207 10 8e57e907
208 9 739e8491
209 10 cf37d37a
210 8 11234cec
211 11 beef3191
212 12 e16e7875
213 9 d100750a
214 9 c3d09da7
215 9 52bc7f9e
216 11 9d4e4fe0
217 8 96fb8fd2
218 9 36eed72c
219 10 62ef9ec7
220 10 2a1ce866
221 10 086e5682
222 10 0dadb028
223 9 0d0fae98
224 10 a77fc029
225 10 3460900c
226 8 57775ed9
227 11 7bdd05f0
228 8 5f33d57b
229 11 9160acb8
230 10 f1c1e1a7
231 11 3509b9dd
232 9 92352b4f
233 9 a07e0858
234 8 ffb19a19
235 10 a425558b
236 12 cf75fc75
237 9 ae89da19
238 8 70fb7a27
239 9 2c03085a
240 10 3893795a
241 10 e47d3549
242 10 d551efbb
243 10 ec100870
244 9 b0bba3aa
245 10 83fe6b98
246 11 791cc9c7
247 8 9279d4ad
248 10 b0cf14be
249 8 c4ea476a
250 10 2cb3202c
251 10 f4064f43
252 9 36f83a7c
253 10 5727be31
254 10 edc02907
255 9 ae075ccb
256 9 f72fc932
257 10 47642bc1
258 9 79c85e3e
259 11 75008f02
260 9 baa12ec5
261 10 2e66b98c
262 8 b9a928b6
263 10 5f256fab
264 10 4e96578b
265 8 99c50680
266 9 4c0cf9e2
267 10 610d197c
268 11 d84ba12c
269 9 33bb5080
270 8 4401babc
271 11 5d0dd711
272 10 0ef17acb
273 10 71b731cc
274 10 b9f92b6e
275 9 2f91dc1f
276 10 3c3c6e4e
277 9 61681e7e
278 10 df13298e
279 11 be57d4d4
280 9 4f540af4
281 12 7566a7bf
282 12 68a19d28
283 11 999c3be5
284 9 bf670177
285 10 8e5b3fba
286 9 2dc98253
287 9 58610a29
288 9 0bd29051
289 9 90957456
290 11 757a1abf
291 10 d2bcac6b
292 10 9018a957
293 10 cab56033
294 10 1ea47f4d
295 10 ef51b907
296 10 96783c7b
297 10 1a23ff55
298 8 8c7a1861
299 12 06adc6ab
300 9 507f88bb
301 8 cf160025
302 10 31308d15
303 8 f30ce2a0
304 10 2871a04c
305 12 2bd288b5
306 10 3464b423
307 10 9ea033c5
308 10 17ce2e5a
309 9 4ce323c9
310 10 a3b56f2b
311 12 19785ba7
312 9 b9a526fe
313 10 bb613ad5
314 8 b0f0087c
315 8 7abe2a42
316 9 30b079ea
317 10 ae3248a4
318 11 f0b57fb4
319 11 bd68935e
320 10 6d31f8ff
321 8 867b2fa9
322 9 fa4300e9
323 9 d4d6d09f
324 10 f6f9456f
325 10 e16e892d
326 9 53d60ec9
327 9 7947d312
328 11 42e5dd2c
329 9 cba87329
330 10 75ef45a7
331 11 163d8cb1
332 10 23dea364
333 9 f757f1c2
334 11 92ee98f0
335 10 4396d2ee
336 10 2f252276
337 12 61ab2b3b
338 10 da1881d2
339 11 f7236f5e
340 11 cafa3907
341 9 29749e9c
342 11 ef84032e
343 11 578a91e6
344 9 dd8485e4
345 9 6499ec65
346 10 abbe7a04
347 9 6b48ec4a
348 10 7cde51ed
349 11 e094784d
350 11 c76efbfa
351 8 b993c176
352 11 8b4c1baf
353 8 0214f029
354 10 7786a6f4
355 10 8baa8d5e
356 10 d2bd51b4
357 12 af1e2c70
358 10 bcf373fc
359 9 dc4fbdb3
360 9 66df39a1
361 10 ed716da7
362 10 b5f468a3
363 11 b6a902db
364 10 8252c187
365 11 da3a2be3
366 8 613d98cf
367 9 815d34ec
368 10 ff571906
369 9 6a287857
370 8 1a2a3b92
371 9 fe444d34
372 10 ef0d09f6
373 9 1bf82306
374 9 9313b853
375 9 44540817
376 11 612c582c
377 10 e900afa2
378 9 d3d51aa6
379 12 6cf8588b
380 10 5a70567f
381 9 7879de8a
382 10 735f3b4e
383 9 5aa05415
384 9 3915e467
385 11 15029e19
386 10 e336f4d5
387 11 a2edf80d
388 11 78a955f8
389 9 8e69a373
390 8 bfdd8e28
391 10 ffb58571
392 11 88326c35
393 9 fb94a49c
394 12 dad3e396
395 9 a85667c2
396 10 72dffaea
397 9 a9a247f5
398 8 a9469f64
399 14 3135e41a
400 9 cbc0607a
401 9 e4e54bd9
402 10 1891c1cd
403 8 4e91d3b8
404 12 99962248
405 11 943c2265
406 10 e375dbf7
407 13 7cff9759
408 10 010346d0
409 8 703c891d
410 11 977431fb
411 11 ff55308d
412 8 9e7bf21e
413 9 c51239f8
414 10 fa40d172
415 10 d8eb6ba4
416 11 fc30eee7
417 10 cd53cd28
418 12 4355d1d3
419 10 26a33c8e
420 10 b082e49e
421 9 44287cdd
422 9 ac5eed61
423 8 a02c166c
424 9 0e8ac3e0
425 11 c64c9c52
426 10 00ba12f7
427 9 7f0bc3e2
428 8 9e7c995d
429 10 e75e0630
430 9 2a0fe95e
431 9 9f2b8543
432 11 a0aa1ac9
433 9 633a788e
434 10 ddf8a08e
435 9 fe2abc9e
436 11 502902d1
437 9 44c0dbc9
438 12 38b3c686
439 8 070ed94c
440 11 823f8516
441 11 260f4abe
442 9 02861ee2
443 10 e89162c2
444 11 c098e1d2
445 10 7da10d49
446 11 0fe4942b
447 10 b6925d18
448 9 c783a119
449 12 1f872f9b
450 10 5bccbf3d
451 10 9837c66a
452 8 4cb2c519
453 11 bb139140
454 9 f4e65330
455 12 df6e9eec
456 10 3255d62d
457 11 de2203c4
458 10 343acbbe
459 10 7d365929
460 9 e0b4fd7c
461 9 65c900bf
462 11 962ff8ca
463 9 3dedee1c
464 9 f038d6ef
465 9 86095607
466 9 f7c35651
467 10 cf6622e7
468 8 933de3c6
469 9 0d0125b2
470 9 a60026d6
471 9 4c2a640d
472 9 eb3086d2
473 9 b2291b04
474 9 a2b5d4de
475 8 05d24158
476 9 6989170e
477 9 58a82ce6
478 11 d2cc3128
479 9 6057926b
480 10 32dd5634
481 10 553d346b
482 9 4a3d0175
483 9 369868a1
484 9 3c35e079
485 8 5ac2e760
486 8 e2cd58a9
487 7 6baec531
488 9 640ccdfd
489 8 a69bdd99
490 10 621957db
491 10 9fac439b
492 10 4ee5e1ac
493 8 a5eab880
494 10 2785ed72
495 11 1f8ca335
496 10 51ce851c
497 10 30af268b
498 9 8a09bb19
499 9 b68c8588
500 10 ad6f16e0
501 10 13b13960
502 10 4a305477
503 10 4f04f8f8
504 11 19991547
505 11 ceea2ea9
506 11 05fa0a18
507 10 1641dd28
508 10 703aca29
509 10 3c530e68
510 10 b59898fe
511 9 990519d6
512 9 8fb4fde6
513 9 05e4bc46
514 8 bc6719b1
515 10 29b7367c
516 9 ff0ce82b
517 11 9316d8b7
518 10 210e981f
519 10 9dfcc9cd
520 9 58cc32d3
521 10 d93949e7
522 11 d085ae6a
523 10 7254746f
524 10 b9da6d64
525 10 5504dac3
526 11 1bf60733
527 9 296043f7
528 10 8e593eb0
529 9 33832dfb
530 10 e4a7f2f3
531 11 18898c81
532 10 2f1b8336
533 9 b5b827cd
534 11 18eea494
535 9 4cf5afa2
536 10 75d21f7f
537 10 bd91cb5b
538 9 bbefe206
539 14 d7ed2df3
540 10 5d59ba0f
541 10 24cdf1f2
542 11 16a639da
543 9 3fb34d1c
544 9 ce66b64a
545 10 816a0794
546 8 e06bc6f6
547 10 63ef0cc2
548 8 c63f0f4b
549 9 2d00e989
550 11 755dfbcd
551 8 affebe70
552 8 07031a6f
553 9 cbfcf17d
554 9 1bc9bbb3
555 11 b504c295
556 12 b6530dac
557 10 9ae72f28
558 10 af6f105d
559 11 f16eba13
560 10 cd3f543e
561 10 b868d63a
562 10 40b8c511
563 8 641c3888
564 9 0cbe7ab8
565 10 f3514b4e
566 10 11d4c0d3
567 9 4172c601
568 11 2b87d8c3
569 10 928819df
570 10 b3a67203
571 9 c55f40ad
572 10 ee7f150c
573 10 12dc1a01
574 9 bcd6ffcf
575 8 104f4faf
576 11 0f573b81
577 10 7d8bb79c
578 10 14ed3545
579 9 2d53def3
580 7 cd8811a8
581 10 2e2c1538
582 10 5335a20d
583 11 3040cfc3
584 10 7527cb61
585 10 71f7be52
586 10 a79a99db
587 9 e2af07a6
588 10 94679a6c
589 9 aa18b612
590 10 9a8940ac
591 8 f670d2a9
592 11 ad59c819
593 10 c0a61971
594 11 914029ca
595 9 656dcd1b
596 9 86090c08
597 8 0d112ba9
598 9 ff4e21ea
599 9 1e83d321
600 10 a2db7ae5
601 9 0293bb13
602 10 90a6871f
603 9 6a9fe346
604 9 3116ae81
605 9 f6106577
606 9 36a16f38
607 10 c69c1201
608 9 82efc959
609 9 b3bad539
610 11 befb43cd
611 10 1b4b49e1
612 8 0eb8fd17
613 12 e2675ff0
614 9 da8a9484
615 11 0c37cee2
616 9 cb551391
617 10 92866a55
618 11 1846bf72
619 10 77b70937
620 10 48593651
621 10 42c64607
622 10 7fd970c0
623 9 83b589cc
624 9 c4a02e9e
625 10 21260d98
626 8 892587da
627 9 c161c7e2
628 9 b42ea885
629 9 fb0df79c
630 11 e2f35812
631 9 03e200ba
632 10 41fc7447
633 12 4d4e8a46
634 10 a9a49238
635 8 aa6919c9
636 11 d8e33c87
637 10 e8b05cf4
638 11 b9df2323
639 8 13d07909
640 9 51fc29ae
641 11 45688dad
642 9 daa394f9
643 10 720be70d
644 10 d221c8fb
645 11 dce3b5d7
646 10 ee2f6ea9
647 9 86307232
648 13 4f275c3a
649 10 9393290f
650 9 b2f6e4a0
651 10 a9e87d32
652 9 c08d79ef
653 11 a625a52b
654 10 40fd4447
655 10 8ad3d236
656 10 668e446e
657 9 78755763
658 8 9c6fde17
659 9 f777fa7d
660 9 8aafce94
661 8 38521242
662 10 443ce527
663 9 2fcb37f0
664 9 632557e1
665 13 482e4cbb
666 10 fb4b5f31
667 11 7cea29dd
668 11 cd31e78c
669 10 bd2bf8e8
670 10 9a67496a
671 12 0244b92d
672 10 25f4d909
673 9 d141f213
674 9 cb1defc2
675 10 55f3733a
676 9 bdcd040c
677 8 f6fff841
678 9 783441b0
679 10 73c0143e
680 8 a5e48988
681 10 c56705f5
682 8 1c534973
683 10 a30b8d6f
684 10 d37219fe
685 10 4e2019f6
686 10 f247b11f
687 10 342a6357
688 10 331ef276
689 9 a4c6ba6f
690 9 e378d6e6
691 10 bf115f8e
692 11 da0e5769
693 10 70f0da56
694 10 b9067347
695 9 20f464c3
696 11 c1850275
697 9 f8ab1a8a
698 11 3e2b9dd7
699 10 b5da0446
700 9 92ca77bf
701 10 1159a5c4
702 9 14366e8f
703 10 471711f1
704 11 605e190f
705 10 236fa10d
706 11 67ae2828
707 11 f2f96091
708 9 2a60ae9b
709 10 e03244e3
710 10 21c5efd8
711 9 6b50e3a5
712 11 87985f99
713 8 78eb00f5
714 10 d7fcb10b
715 11 8f12a3f4
716 8 21cc95da
717 9 1c30d20a
718 9 8e60a7cf
719 8 ca234705
720 9 c3797621
721 9 5d8d5ae1
722 12 27a5dd55
723 10 7b0f2636
724 9 8fa65215
725 10 629eaa44
726 11 32bb5d68
727 11 372cd4af
728 9 880ecea4
729 13 4de62b73
730 8 d78138b2
731 10 b2df09e1
732 10 4e858276
733 8 17f77538
734 8 241c5d50
735 9 bac7729a
736 11 69997946
737 9 e3c09197
738 10 570e8674
739 9 f51b9aba
740 11 dccc171b
741 8 566f7a91
742 8 7599f13f
743 11 05849745
744 11 30e21e97
745 11 40a8715c
746 9 994ae121
747 9 a63419fd
748 11 a36d456d
749 11 852f1c09
750 11 66819eeb
751 9 36cfe0d0
752 7 9a709e5a
753 10 7b3d79ce
754 8 d384ad90
755 11 cf460189
756 9 09d740af
757 8 825d1afb
758 9 0bc6bfb1
759 10 634af155
760 10 6d38007f
761 10 99ad5322
762 11 0c26f5e5
763 10 657725ef
764 9 3118ffe3
765 9 1c12d9c1
766 9 4d667feb
767 9 75ac8aeb
768 9 f0456166
769 9 3baf6ec3
770 12 58212aa0
771 9 b85e3e20
772 10 e0d234ab
773 10 67773cb3
774 11 96132eed
775 10 1fb6badd
776 9 63fb619e
777 11 049049f9
778 9 b874b4d9
779 9 d909440a
780 8 1f883361
781 10 37b0c1ce
782 9 b198877d
783 9 f840aa20
784 10 c4960dd3
785 9 3bf88cdf
786 9 a8a29a51
787 9 667ab661
788 10 bb9a4411
789 11 0c37cda3
790 10 8e3cca79
791 12 c662281e
792 8 66bb4992
793 10 23363d94
794 9 c2db327e
795 9 209a22bf
796 10 69ab56b5
797 11 e593576e
798 10 104b8ee7
799 9 f37ce012
800 10 18087a60
801 9 bd2340fe
802 10 0f1cc69f
803 9 f7ef8809
804 9 bcfb420f
805 10 5f34a3a3
806 9 ba69d311
807 11 988ce53c
808 10 b0826e6b
809 9 7f6054db
810 9 dfc6e46f
811 11 09bc6980
812 10 bc2fec5f
813 9 1dd7258f
814 10 88255b75
815 10 622a6631
816 10 57e216bf
817 9 9e510e89
818 11 6acd70e7
819 9 d9bb58e8
820 9 a7c9232e
821 9 8a7ae642
822 10 5231b317
823 10 2ab996bb
824 10 e5169b36
825 9 de3a43ac
826 9 abc0cfcf
827 10 5738aea9
828 10 6e86878a
829 10 db0cfefb
830 10 73749344
831 13 bc3d2c56
832 9 b41fbce1
833 9 6f62f4da
834 7 ea9a00be
835 10 5111507c
836 12 bb726c10
837 10 bbe3557a
838 10 3c03f9a4
839 9 2ae1f775
840 9 ed5796db
841 10 6d8f0e04
842 11 22e27170
843 10 3f289240
844 10 b636dd62
845 10 9d130461
846 9 4dfa6b9d
847 10 7ee14d4c
848 9 87026bf7
849 10 c7f8bccc
850 9 15585b57
851 10 8846d366
852 10 319ba792
853 7 4c8fa35e
854 8 a11606c4
855 10 66554587
856 9 66a2e698
857 12 a1fcf1a8
858 9 f8ed4ac3
859 11 e5a46993
860 10 d94e0d9c
861 9 66d82167
862 10 97e16e9c
863 11 7a54a466
864 8 25352cbf
865 9 86411265
866 10 eb47428d
867 10 d7ab43c6
868 11 24ba2c81
869 10 aae06b2e
870 10 fccc7762
871 13 c3b124d2
872 9 c694ac92
873 12 43e9ce4d
874 10 9b5fe207
875 9 51aa2d1b
876 9 d7ea64fa
877 12 48a5563a
878 10 6e4372b8
879 9 a478e2fb
880 8 d65a940d
881 9 b844b084
882 11 23f10647
883 10 1c8b94c0
884 10 a8a274f3
885 10 e936170f
886 10 2b92e1e2
887 11 32a2c490
888 11 dca9b995
889 9 bd92482b
890 9 68423146
891 8 b8ea7b86
892 9 f6705e8b
893 10 a656edd1
894 11 6f5d6fcd
895 9 0c4d9a22
896 8 94d5f22a
897 10 d9dc880b
898 10 2bacd1f9
899 9 d094931f
900 8 3ecc184f
901 10 7b73a506
902 9 9d4295b1
903 9 0fc31611
904 11 06e2e3e1
905 10 5cbc948f
906 9 9066481c
907 10 11d02c4c
908 10 262fde2e
909 8 2b7a5c45
910 10 bfd690fa
911 9 2bd8ce0f
912 11 bbeac668
913 10 e42ed62a
914 11 fef4961e
915 8 8d9123c6
916 9 8691e60e
917 9 81097c09
918 9 65e2751f
919 11 74165a76
920 8 4cd8204a
921 11 608f4469
922 9 811118cd
923 9 43b170ea
924 9 3ea8be30
925 11 dee4cf1b
926 8 70104de6
927 12 7560707e
928 10 b1f617aa
929 11 d8cf8009
930 10 b8effa64
931 10 28384f3a
932 10 75cedff2
933 9 64c31be2
934 10 ec9b1c1d
935 9 7ee712af
936 9 a9dfae47
937 8 2974fc1f
938 10 a5e77399
939 9 a687fb26
940 10 d2689b1d
941 10 5ba4a3de
942 9 b5861c57
943 12 c30d8789
944 10 736c3f8b
945 10 44167b5a
946 10 6ff6226e
947 11 019c34cd
948 13 e1667468
949 10 f6fdd3f1
950 9 6f77b14f
951 9 04014bb5
952 7 1226c197
953 8 1092a001
954 10 fb51bb70
955 10 27bbb4ea
956 9 a8d8a7e2
957 11 32674351
958 10 242e3ec9
959 9 ba751db5
960 12 73307ecf
961 10 477bbb3e
962 10 ada422f1
963 10 82b6cf93
964 9 b41c77d9
965 11 e670644a
966 8 3163ea32
967 12 83a6a234
968 10 04268c27
969 10 4f0f7c04
970 10 d3136fd7
971 9 a1cc0d41
972 10 1ead4b5a
973 15 f43ae2a2
974 10 56580421
975 11 b2d57459
976 10 083a300f
977 12 fdd2d59f
978 8 cb72bd6d
979 9 01353234
980 11 df7b76a9
981 8 6d1bb89a
982 9 2e99ab19
983 10 911f707b
984 10 58748b49
985 9 cb27cad5
986 10 c093250b
987 10 90bbbc54
988 12 b02a81e0
989 10 d9da10f8
990 9 399ea1d9
991 11 1e6256f5
992 10 baba59be
993 8 2982e982
994 10 87608932
995 9 f58c9f9f
996 10 b3f59574
997 10 dc98379e
998 10 e00d20dc
999 10 0476ee24
