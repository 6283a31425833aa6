# The 530 settings of the 230 space groups, in the order of International Tables Vol. B.
# A line has the setting's number, the group's number, the choice of origin (1 or 2) or of axes
# (H or R), with - if there's no choice, and the full symbol. Other full symbols follow an =.
  1   1 - P 1
  2   2 - P -1
  3   3 - P 1 2 1
  4   3 - P 1 1 2
  5   3 - P 2 1 1
  6   4 - P 1 21 1
  7   4 - P 1 1 21
  8   4 - P 21 1 1
  9   5 - C 1 2 1
 10   5 - A 1 2 1
 11   5 - I 1 2 1
 12   5 - A 1 1 2
 13   5 - B 1 1 2
 14   5 - I 1 1 2
 15   5 - B 2 1 1
 16   5 - C 2 1 1
 17   5 - I 2 1 1
 18   6 - P 1 m 1
 19   6 - P 1 1 m
 20   6 - P m 1 1
 21   7 - P 1 c 1
 22   7 - P 1 n 1
 23   7 - P 1 a 1
 24   7 - P 1 1 a
 25   7 - P 1 1 n
 26   7 - P 1 1 b
 27   7 - P b 1 1
 28   7 - P n 1 1
 29   7 - P c 1 1
 30   8 - C 1 m 1
 31   8 - A 1 m 1
 32   8 - I 1 m 1
 33   8 - A 1 1 m
 34   8 - B 1 1 m
 35   8 - I 1 1 m
 36   8 - B m 1 1
 37   8 - C m 1 1
 38   8 - I m 1 1
 39   9 - C 1 c 1
 40   9 - A 1 n 1
 41   9 - I 1 a 1
 42   9 - A 1 a 1
 43   9 - C 1 n 1
 44   9 - I 1 c 1
 45   9 - A 1 1 a
 46   9 - B 1 1 n
 47   9 - I 1 1 b
 48   9 - B 1 1 b
 49   9 - A 1 1 n
 50   9 - I 1 1 a
 51   9 - B b 1 1
 52   9 - C n 1 1
 53   9 - I c 1 1
 54   9 - C c 1 1
 55   9 - B n 1 1
 56   9 - I b 1 1
 57  10 - P 1 2/m 1
 58  10 - P 1 1 2/m
 59  10 - P 2/m 1 1
 60  11 - P 1 21/m 1
 61  11 - P 1 1 21/m
 62  11 - P 21/m 1 1
 63  12 - C 1 2/m 1
 64  12 - A 1 2/m 1
 65  12 - I 1 2/m 1
 66  12 - A 1 1 2/m
 67  12 - B 1 1 2/m
 68  12 - I 1 1 2/m
 69  12 - B 2/m 1 1
 70  12 - C 2/m 1 1
 71  12 - I 2/m 1 1
 72  13 - P 1 2/c 1
 73  13 - P 1 2/n 1
 74  13 - P 1 2/a 1
 75  13 - P 1 1 2/a
 76  13 - P 1 1 2/n
 77  13 - P 1 1 2/b
 78  13 - P 2/b 1 1
 79  13 - P 2/n 1 1
 80  13 - P 2/c 1 1
 81  14 - P 1 21/c 1
 82  14 - P 1 21/n 1
 83  14 - P 1 21/a 1
 84  14 - P 1 1 21/a
 85  14 - P 1 1 21/n
 86  14 - P 1 1 21/b
 87  14 - P 21/b 1 1
 88  14 - P 21/n 1 1
 89  14 - P 21/c 1 1
 90  15 - C 1 2/c 1
 91  15 - A 1 2/n 1
 92  15 - I 1 2/a 1
 93  15 - A 1 2/a 1
 94  15 - C 1 2/n 1
 95  15 - I 1 2/c 1
 96  15 - A 1 1 2/a
 97  15 - B 1 1 2/n
 98  15 - I 1 1 2/b
 99  15 - B 1 1 2/b
100  15 - A 1 1 2/n
101  15 - I 1 1 2/a
102  15 - B 2/b 1 1
103  15 - C 2/n 1 1
104  15 - I 2/c 1 1
105  15 - C 2/c 1 1
106  15 - B 2/n 1 1
107  15 - I 2/b 1 1
108  16 - P 2 2 2
109  17 - P 2 2 21
110  17 - P 21 2 2
111  17 - P 2 21 2
112  18 - P 21 21 2
113  18 - P 2 21 21
114  18 - P 21 2 21
115  19 - P 21 21 21
116  20 - C 2 2 21
117  20 - A 21 2 2
118  20 - B 2 21 2
119  21 - C 2 2 2
120  21 - A 2 2 2
121  21 - B 2 2 2
122  22 - F 2 2 2
123  23 - I 2 2 2
124  24 - I 21 21 21
125  25 - P m m 2
126  25 - P 2 m m
127  25 - P m 2 m
128  26 - P m c 21
129  26 - P c m 21
130  26 - P 21 m a
131  26 - P 21 a m
132  26 - P b 21 m
133  26 - P m 21 b
134  27 - P c c 2
135  27 - P 2 a a
136  27 - P b 2 b
137  28 - P m a 2
138  28 - P b m 2
139  28 - P 2 m b
140  28 - P 2 c m
141  28 - P c 2 m
142  28 - P m 2 a
143  29 - P c a 21
144  29 - P b c 21
145  29 - P 21 a b
146  29 - P 21 c a
147  29 - P c 21 b
148  29 - P b 21 a
149  30 - P n c 2
150  30 - P c n 2
151  30 - P 2 n a
152  30 - P 2 a n
153  30 - P b 2 n
154  30 - P n 2 b
155  31 - P m n 21
156  31 - P n m 21
157  31 - P 21 m n
158  31 - P 21 n m
159  31 - P n 21 m
160  31 - P m 21 n
161  32 - P b a 2
162  32 - P 2 c b
163  32 - P c 2 a
164  33 - P n a 21
165  33 - P b n 21
166  33 - P 21 n b
167  33 - P 21 c n
168  33 - P c 21 n
169  33 - P n 21 a
170  34 - P n n 2
171  34 - P 2 n n
172  34 - P n 2 n
173  35 - C m m 2
174  35 - A 2 m m
175  35 - B m 2 m
176  36 - C m c 21
177  36 - C c m 21
178  36 - A 21 m a
179  36 - A 21 a m
180  36 - B b 21 m
181  36 - B m 21 b
182  37 - C c c 2
183  37 - A 2 a a
184  37 - B b 2 b
185  38 - A m m 2
186  38 - B m m 2
187  38 - B 2 m m
188  38 - C 2 m m
189  38 - C m 2 m
190  38 - A m 2 m
191  39 - A b m 2 = A e m 2
192  39 - B m a 2 = B m e 2
193  39 - B 2 c m = B 2 e m
194  39 - C 2 m b = C 2 m e
195  39 - C m 2 a = C m 2 e
196  39 - A c 2 m = A e 2 m
197  40 - A m a 2
198  40 - B b m 2
199  40 - B 2 m b
200  40 - C 2 c m
201  40 - C c 2 m
202  40 - A m 2 a
203  41 - A b a 2 = A e a 2
204  41 - B b a 2 = B b e 2
205  41 - B 2 c b = B 2 e b
206  41 - C 2 c b = C 2 c e
207  41 - C c 2 a = C c 2 e
208  41 - A c 2 a = A e 2 a
209  42 - F m m 2
210  42 - F 2 m m
211  42 - F m 2 m
212  43 - F d d 2
213  43 - F 2 d d
214  43 - F d 2 d
215  44 - I m m 2
216  44 - I 2 m m
217  44 - I m 2 m
218  45 - I b a 2
219  45 - I 2 c b
220  45 - I c 2 a
221  46 - I m a 2
222  46 - I b m 2
223  46 - I 2 m b
224  46 - I 2 c m
225  46 - I c 2 m
226  46 - I m 2 a
227  47 - P 2/m 2/m 2/m
228  48 1 P 2/n 2/n 2/n
229  48 2 P 2/n 2/n 2/n
230  49 - P 2/c 2/c 2/m
231  49 - P 2/m 2/a 2/a
232  49 - P 2/b 2/m 2/b
233  50 1 P 2/b 2/a 2/n
234  50 2 P 2/b 2/a 2/n
235  50 1 P 2/n 2/c 2/b
236  50 2 P 2/n 2/c 2/b
237  50 1 P 2/c 2/n 2/a
238  50 2 P 2/c 2/n 2/a
239  51 - P 21/m 2/m 2/a
240  51 - P 2/m 21/m 2/b
241  51 - P 2/b 21/m 2/m
242  51 - P 2/c 2/m 21/m
243  51 - P 2/m 2/c 21/m
244  51 - P 21/m 2/a 2/m
245  52 - P 2/n 21/n 2/a
246  52 - P 21/n 2/n 2/b
247  52 - P 2/b 2/n 21/n
248  52 - P 2/c 21/n 2/n
249  52 - P 21/n 2/c 2/n
250  52 - P 2/n 2/a 21/n
251  53 - P 2/m 2/n 21/a
252  53 - P 2/n 2/m 21/b
253  53 - P 21/b 2/m 2/n
254  53 - P 21/c 2/n 2/m
255  53 - P 2/n 21/c 2/m
256  53 - P 2/m 21/a 2/n
257  54 - P 21/c 2/c 2/a
258  54 - P 2/c 21/c 2/b
259  54 - P 2/b 21/a 2/a
260  54 - P 2/c 2/a 21/a
261  54 - P 2/b 2/c 21/b
262  54 - P 21/b 2/a 2/b
263  55 - P 21/b 21/a 2/m
264  55 - P 2/m 21/c 21/b
265  55 - P 21/c 2/m 21/a
266  56 - P 21/c 21/c 2/n
267  56 - P 2/n 21/a 21/a
268  56 - P 21/b 2/n 21/b
269  57 - P 2/b 21/c 21/m
270  57 - P 21/c 2/a 21/m
271  57 - P 21/m 2/c 21/a
272  57 - P 21/m 21/a 2/b
273  57 - P 21/b 21/m 2/a
274  57 - P 2/c 21/m 21/b
275  58 - P 21/n 21/n 2/m
276  58 - P 2/m 21/n 21/n
277  58 - P 21/n 2/m 21/n
278  59 1 P 21/m 21/m 2/n
279  59 2 P 21/m 21/m 2/n
280  59 1 P 2/n 21/m 21/m
281  59 2 P 2/n 21/m 21/m
282  59 1 P 21/m 2/n 21/m
283  59 2 P 21/m 2/n 21/m
284  60 - P 21/b 2/c 21/n
285  60 - P 2/c 21/a 21/n
286  60 - P 21/n 21/c 2/a
287  60 - P 21/n 2/a 21/b
288  60 - P 2/b 21/n 21/a
289  60 - P 21/c 21/n 2/b
290  61 - P 21/b 21/c 21/a
291  61 - P 21/c 21/a 21/b
292  62 - P 21/n 21/m 21/a
293  62 - P 21/m 21/n 21/b
294  62 - P 21/b 21/n 21/m
295  62 - P 21/c 21/m 21/n
296  62 - P 21/m 21/c 21/n
297  62 - P 21/n 21/a 21/m
298  63 - C 2/m 2/c 21/m
299  63 - C 2/c 2/m 21/m
300  63 - A 21/m 2/m 2/a
301  63 - A 21/m 2/a 2/m
302  63 - B 2/b 21/m 2/m
303  63 - B 2/m 21/m 2/b
304  64 - C 2/m 2/c 21/a = C 2/m 2/c 21/e
305  64 - C 2/c 2/m 21/b = C 2/c 2/m 21/e
306  64 - A 21/b 2/m 2/a = A 21/e 2/m 2/a
307  64 - A 21/c 2/a 2/m = A 21/e 2/a 2/m
308  64 - B 2/b 21/c 2/m = B 2/b 21/e 2/m
309  64 - B 2/m 21/a 2/b = B 2/m 21/e 2/b
310  65 - C 2/m 2/m 2/m
311  65 - A 2/m 2/m 2/m
312  65 - B 2/m 2/m 2/m
313  66 - C 2/c 2/c 2/m
314  66 - A 2/m 2/a 2/a
315  66 - B 2/b 2/m 2/b
316  67 - C 2/m 2/m 2/a = C 2/m 2/m 2/e
317  67 - C 2/m 2/m 2/b = C 2/m 2/m 2/e
318  67 - A 2/b 2/m 2/m = A 2/e 2/m 2/m
319  67 - A 2/c 2/m 2/m = A 2/e 2/m 2/m
320  67 - B 2/m 2/c 2/m = B 2/m 2/e 2/m
321  67 - B 2/m 2/a 2/m = B 2/m 2/e 2/m
322  68 1 C 2/c 2/c 2/a = C 2/c 2/c 2/e
323  68 2 C 2/c 2/c 2/a = C 2/c 2/c 2/e
324  68 1 C 2/c 2/c 2/b = C 2/c 2/c 2/e
325  68 2 C 2/c 2/c 2/b = C 2/c 2/c 2/e
326  68 1 A 2/b 2/a 2/a = A 2/e 2/a 2/a
327  68 2 A 2/b 2/a 2/a = A 2/e 2/a 2/a
328  68 1 A 2/c 2/a 2/a = A 2/e 2/a 2/a
329  68 2 A 2/c 2/a 2/a = A 2/e 2/a 2/a
330  68 1 B 2/b 2/c 2/b = B 2/b 2/e 2/b
331  68 2 B 2/b 2/c 2/b = B 2/b 2/e 2/b
332  68 1 B 2/b 2/a 2/b = B 2/b 2/e 2/b
333  68 2 B 2/b 2/a 2/b = B 2/b 2/e 2/b
334  69 - F 2/m 2/m 2/m
335  70 1 F 2/d 2/d 2/d
336  70 2 F 2/d 2/d 2/d
337  71 - I 2/m 2/m 2/m
338  72 - I 2/b 2/a 2/m
339  72 - I 2/m 2/c 2/b
340  72 - I 2/c 2/m 2/a
341  73 - I 21/b 21/c 21/a = I 2/b 2/c 2/a
342  73 - I 21/c 21/a 21/b = I 2/c 2/a 2/b
343  74 - I 21/m 21/m 21/a = I 2/m 2/m 2/a
344  74 - I 21/m 21/m 21/b = I 2/m 2/m 2/b
345  74 - I 21/b 21/m 21/m = I 2/b 2/m 2/m
346  74 - I 21/c 21/m 21/m = I 2/c 2/m 2/m
347  74 - I 21/m 21/c 21/m = I 2/m 2/c 2/m
348  74 - I 21/m 21/a 21/m = I 2/m 2/a 2/m
349  75 - P 4
350  76 - P 41
351  77 - P 42
352  78 - P 43
353  79 - I 4
354  80 - I 41
355  81 - P -4
356  82 - I -4
357  83 - P 4/m
358  84 - P 42/m
359  85 1 P 4/n
360  85 2 P 4/n
361  86 1 P 42/n
362  86 2 P 42/n
363  87 - I 4/m
364  88 1 I 41/a
365  88 2 I 41/a
366  89 - P 4 2 2
367  90 - P 4 21 2
368  91 - P 41 2 2
369  92 - P 41 21 2
370  93 - P 42 2 2
371  94 - P 42 21 2
372  95 - P 43 2 2
373  96 - P 43 21 2
374  97 - I 4 2 2
375  98 - I 41 2 2
376  99 - P 4 m m
377 100 - P 4 b m
378 101 - P 42 c m
379 102 - P 42 n m
380 103 - P 4 c c
381 104 - P 4 n c
382 105 - P 42 m c
383 106 - P 42 b c
384 107 - I 4 m m
385 108 - I 4 c m
386 109 - I 41 m d
387 110 - I 41 c d
388 111 - P -4 2 m
389 112 - P -4 2 c
390 113 - P -4 21 m
391 114 - P -4 21 c
392 115 - P -4 m 2
393 116 - P -4 c 2
394 117 - P -4 b 2
395 118 - P -4 n 2
396 119 - I -4 m 2
397 120 - I -4 c 2
398 121 - I -4 2 m
399 122 - I -4 2 d
400 123 - P 4/m 2/m 2/m
401 124 - P 4/m 2/c 2/c
402 125 1 P 4/n 2/b 2/m
403 125 2 P 4/n 2/b 2/m
404 126 1 P 4/n 2/n 2/c
405 126 2 P 4/n 2/n 2/c
406 127 - P 4/m 21/b 2/m
407 128 - P 4/m 21/n 2/c
408 129 1 P 4/n 21/m 2/m
409 129 2 P 4/n 21/m 2/m
410 130 1 P 4/n 21/c 2/c
411 130 2 P 4/n 21/c 2/c
412 131 - P 42/m 2/m 2/c
413 132 - P 42/m 2/c 2/m
414 133 1 P 42/n 2/b 2/c
415 133 2 P 42/n 2/b 2/c
416 134 1 P 42/n 2/n 2/m
417 134 2 P 42/n 2/n 2/m
418 135 - P 42/m 21/b 2/c
419 136 - P 42/m 21/n 2/m
420 137 1 P 42/n 21/m 2/c
421 137 2 P 42/n 21/m 2/c
422 138 1 P 42/n 21/c 2/m
423 138 2 P 42/n 21/c 2/m
424 139 - I 4/m 2/m 2/m
425 140 - I 4/m 2/c 2/m
426 141 1 I 41/a 2/m 2/d
427 141 2 I 41/a 2/m 2/d
428 142 1 I 41/a 2/c 2/d
429 142 2 I 41/a 2/c 2/d
430 143 - P 3
431 144 - P 31
432 145 - P 32
433 146 H R 3
434 146 R R 3
435 147 - P -3
436 148 H R -3
437 148 R R -3
438 149 - P 3 1 2
439 150 - P 3 2 1
440 151 - P 31 1 2
441 152 - P 31 2 1
442 153 - P 32 1 2
443 154 - P 32 2 1
444 155 H R 3 2
445 155 R R 3 2
446 156 - P 3 m 1
447 157 - P 3 1 m
448 158 - P 3 c 1
449 159 - P 3 1 c
450 160 H R 3 m
451 160 R R 3 m
452 161 H R 3 c
453 161 R R 3 c
454 162 - P -3 1 2/m
455 163 - P -3 1 2/c
456 164 - P -3 2/m 1
457 165 - P -3 2/c 1
458 166 H R -3 2/m
459 166 R R -3 2/m
460 167 H R -3 2/c
461 167 R R -3 2/c
462 168 - P 6
463 169 - P 61
464 170 - P 65
465 171 - P 62
466 172 - P 64
467 173 - P 63
468 174 - P -6
469 175 - P 6/m
470 176 - P 63/m
471 177 - P 6 2 2
472 178 - P 61 2 2
473 179 - P 65 2 2
474 180 - P 62 2 2
475 181 - P 64 2 2
476 182 - P 63 2 2
477 183 - P 6 m m
478 184 - P 6 c c
479 185 - P 63 c m
480 186 - P 63 m c
481 187 - P -6 m 2
482 188 - P -6 c 2
483 189 - P -6 2 m
484 190 - P -6 2 c
485 191 - P 6/m 2/m 2/m
486 192 - P 6/m 2/c 2/c
487 193 - P 63/m 2/c 2/m
488 194 - P 63/m 2/m 2/c
489 195 - P 2 3
490 196 - F 2 3
491 197 - I 2 3
492 198 - P 21 3
493 199 - I 21 3
494 200 - P 2/m -3
495 201 1 P 2/n -3
496 201 2 P 2/n -3
497 202 - F 2/m -3
498 203 1 F 2/d -3
499 203 2 F 2/d -3
500 204 - I 2/m -3
501 205 - P 21/a -3
502 206 - I 21/a -3
503 207 - P 4 3 2
504 208 - P 42 3 2
505 209 - F 4 3 2
506 210 - F 41 3 2
507 211 - I 4 3 2
508 212 - P 43 3 2
509 213 - P 41 3 2
510 214 - I 41 3 2
511 215 - P -4 3 m
512 216 - F -4 3 m
513 217 - I -4 3 m
514 218 - P -4 3 n
515 219 - F -4 3 c
516 220 - I -4 3 d
517 221 - P 4/m -3 2/m
518 222 1 P 4/n -3 2/n
519 222 2 P 4/n -3 2/n
520 223 - P 42/m -3 2/n
521 224 1 P 42/n -3 2/m
522 224 2 P 42/n -3 2/m
523 225 - F 4/m -3 2/m
524 226 - F 4/m -3 2/c
525 227 1 F 41/d -3 2/m
526 227 2 F 41/d -3 2/m
527 228 1 F 41/d -3 2/c
528 228 2 F 41/d -3 2/c
529 229 - I 4/m -3 2/m
530 230 - I 41/a -3 2/d
