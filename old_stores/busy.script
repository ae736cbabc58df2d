# Random requests, as busy_steps in src/testing/sessions.tests makes them.
carla: abort
ana: begin
ana: write wasi = t2
ana: share wasi @dora
dora: begin
dora: read wasi @ana
carla: withdraw inti
bruno: share yaku @dora
dora: begin
dora: read yaku @bruno
ana: share wasi @bruno
bruno: begin
bruno: read wasi @ana
carla: commit
ana: share wasi @ana
ana: begin
ana: read wasi @ana
bruno: read wasi
dora: begin
dora: write killa = t19
dora: share killa @dora
dora: begin
dora: read killa @dora
carla: read killa @dora
ana: review
ana: commit
ana: commit
carla: share inti @carla
carla: begin
carla: read inti @carla
carla: begin
carla: write inti = t31
dora: begin
dora: write killa = t33
dora: begin
dora: write killa = t35
dora: share killa @carla
carla: begin
carla: read killa @dora
dora: begin
dora: write killa = t40
dora: share killa @dora
dora: begin
dora: read killa @dora
ana: share wasi @carla
carla: begin
carla: read wasi @ana
bruno: commit
bruno: begin
bruno: write yaku = t49
ana: commit
carla: share inti @bruno
bruno: begin
bruno: read inti @carla
dora: share killa @ana
ana: begin
ana: read killa @dora
bruno: begin
bruno: write yaku = t58
dora: commit
dora: review
dora: commit
carla: begin
carla: write inti = t63
carla: share inti @dora
dora: begin
dora: read inti @carla
ana: withdraw yaku
bruno: begin
bruno: write yaku = t69
bruno: share yaku @bruno
bruno: begin
bruno: read yaku @bruno
carla: review
carla: commit
bruno: read wasi @ana
bruno: begin
bruno: write yaku = t77
dora: begin
dora: write wasi = t79
dora: share wasi @carla
carla: begin
carla: read wasi @dora
dora: begin
dora: write killa = t84
dora: share killa @bruno
bruno: begin
bruno: read killa @dora
carla: share inti @dora
dora: begin
dora: read inti @carla
bruno: share yaku @bruno
bruno: begin
bruno: read yaku @bruno
ana: review
ana: commit
bruno: review
bruno: commit
carla: review
carla: commit
dora: review
dora: commit
ana: review
ana: commit
bruno: review
bruno: commit
carla: review
carla: commit
dora: review
dora: commit
carla: review
carla: commit
ana: withdraw wasi
bruno: share yaku @carla
carla: begin
carla: read yaku @bruno
ana: begin
ana: write wasi = t117
ana: share wasi @dora
dora: begin
dora: read wasi @ana
bruno: begin
bruno: write yaku = t122
dora: begin
dora: write killa = t124
dora: share killa @bruno
bruno: begin
bruno: read killa @dora
carla: commit
ana: share wasi @carla
carla: begin
carla: read wasi @ana
bruno: read yaku @bruno
bruno: review
bruno: commit
carla: review
carla: commit
bruno: share yaku @bruno
bruno: begin
bruno: read yaku @bruno
ana: begin
ana: write wasi = t141
ana: begin
ana: write wasi = t143
ana: begin
ana: write wasi = t145
ana: share wasi @bruno
bruno: begin
bruno: read wasi @ana
ana: begin
ana: write wasi = t150
ana: read killa
ana: begin
ana: write wasi = t153
ana: resume
dora: begin
dora: write killa = t156
carla: resume
ana: begin
ana: write wasi = t159
ana: share wasi @carla
carla: begin
carla: read wasi @ana
ana: begin
ana: write wasi = t164
ana: share wasi @bruno
bruno: begin
bruno: read wasi @ana
dora: begin
dora: write killa = t169
bruno: withdraw yaku
bruno: share yaku @carla
carla: begin
carla: read yaku @bruno
bruno: begin
bruno: write yaku = t175
carla: commit
bruno: begin
bruno: write yaku = t178
bruno: share yaku @dora
dora: begin
dora: read yaku @bruno
ana: resume
dora: begin
dora: write killa = t184
dora: share killa @ana
ana: begin
ana: read killa @dora
carla: begin
carla: write inti = t189
carla: share inti @bruno
bruno: begin
bruno: read inti @carla
dora: begin
dora: write killa = t194
ana: read yaku @bruno
bruno: begin
bruno: write yaku = t197
carla: review
carla: commit
dora: review
dora: commit
carla: review
carla: commit
dora: commit
carla: begin
carla: write inti = t206
bruno: begin
bruno: write inti = t208
bruno: share yaku @carla
carla: begin
carla: read yaku @bruno
carla: commit
ana: review
ana: commit
bruno: review
bruno: commit
carla: review
carla: commit
dora: review
dora: commit
ana: begin
ana: write wasi = t222
ana: begin
ana: write wasi = t224
ana: share wasi @ana
ana: begin
ana: read wasi @ana
ana: review
ana: commit
bruno: review
bruno: commit
carla: review
carla: commit
dora: review
dora: commit
ana: review
ana: commit
bruno: review
bruno: commit
carla: review
carla: commit
dora: review
dora: commit
carla: commit
bruno: commit
bruno: begin
bruno: write yaku = t247
bruno: share yaku @bruno
bruno: begin
bruno: read yaku @bruno
ana: begin
ana: write wasi = t252
carla: share inti @ana
ana: begin
ana: read inti @carla
carla: share inti @carla
carla: begin
carla: read inti @carla
dora: begin
dora: write killa = t260
dora: share killa @carla
carla: begin
carla: read killa @dora
carla: read killa
carla: commit
carla: review
carla: commit
bruno: review
bruno: commit
dora: begin
dora: write killa = t271
dora: share killa @dora
dora: begin
dora: read killa @dora
carla: begin
carla: write inti = t276
carla: share inti @carla
carla: begin
carla: read inti @carla
bruno: commit
ana: commit
bruno: commit
carla: read yaku
dora: begin
dora: write killa = t285
bruno: withdraw yaku
bruno: begin
bruno: write yaku = t288
ana: begin
ana: write wasi = t290
carla: begin
carla: write inti = t292
carla: share inti @dora
dora: begin
dora: read inti @carla
bruno: commit
dora: begin
dora: write killa = t298
dora: share killa @dora
dora: begin
dora: read killa @dora
dora: begin
dora: write killa = t303
dora: review
dora: commit
dora: begin
dora: write killa = t307
dora: share killa @ana
ana: begin
ana: read killa @dora
carla: review
carla: commit
carla: begin
carla: write inti = t314
carla: read wasi @ana
carla: begin
carla: write inti = t317
carla: share inti @dora
dora: begin
dora: read inti @carla
carla: abort
ana: review
ana: commit
bruno: review
bruno: commit
carla: review
carla: commit
dora: review
dora: commit
carla: begin
carla: write inti = t331
carla: share inti @carla
carla: begin
carla: read inti @carla
dora: begin
dora: write killa = t336
dora: share killa @dora
dora: begin
dora: read killa @dora
bruno: share yaku @bruno
bruno: begin
bruno: read yaku @bruno
carla: commit
dora: review
dora: commit
carla: begin
carla: write inti = t347
carla: share inti @bruno
bruno: begin
bruno: read inti @carla
bruno: begin
bruno: write wasi = t352
bruno: begin
bruno: write yaku = t354
ana: commit
dora: begin
dora: write killa = t357
dora: share killa @bruno
bruno: begin
bruno: read killa @dora
carla: begin
carla: write inti = t362
carla: share inti @bruno
bruno: begin
bruno: read inti @carla
carla: commit
ana: begin
ana: write yaku = t368
ana: share yaku @dora
dora: begin
dora: read yaku @ana
bruno: commit
carla: begin
carla: write inti = t374
carla: share inti @dora
dora: begin
dora: read inti @carla
carla: review
carla: commit
carla: commit
dora: share killa @ana
ana: begin
ana: read killa @dora
dora: withdraw killa
carla: review
carla: commit
carla: read wasi
ana: review
ana: commit
bruno: read wasi @ana
dora: begin
dora: write killa = t392
dora: share killa @ana
ana: begin
ana: read killa @dora
carla: review
carla: commit
carla: begin
carla: write inti = t399
carla: share inti @bruno
bruno: begin
bruno: read inti @carla
ana: review
ana: commit
carla: review
carla: commit
bruno: begin
bruno: write yaku = t408
ana: read yaku @bruno
carla: begin
carla: write inti = t411
ana: withdraw wasi
dora: review
dora: commit
dora: begin
dora: write killa = t416
dora: share killa @dora
dora: begin
dora: read killa @dora
dora: resume
bruno: read killa @dora
dora: withdraw killa
bruno: commit
carla: begin
carla: write inti = t425
dora: begin
dora: write killa = t427
dora: review
dora: commit
ana: review
ana: commit
bruno: review
bruno: commit
carla: review
carla: commit
dora: review
dora: commit
carla: read wasi
bruno: begin
bruno: write yaku = t440
bruno: share yaku @bruno
bruno: begin
bruno: read yaku @bruno
carla: review
carla: commit
bruno: review
bruno: commit
ana: review
ana: commit
bruno: review
bruno: commit
carla: review
carla: commit
dora: review
dora: commit
dora: begin
dora: write killa = t457
dora: share killa @ana
ana: begin
ana: read killa @dora
ana: begin
ana: write wasi = t462
carla: share inti @ana
ana: begin
ana: read inti @carla
ana: review
ana: commit
bruno: review
bruno: commit
carla: review
carla: commit
dora: review
dora: commit
dora: begin
dora: write killa = t475
carla: share inti @ana
ana: begin
ana: read inti @carla
bruno: share yaku @dora
dora: begin
dora: read yaku @bruno
bruno: begin
bruno: write yaku = t483
carla: begin
carla: write inti = t485
carla: share inti @carla
carla: begin
carla: read inti @carla
bruno: resume
dora: begin
dora: write killa = t491
dora: share killa @carla
carla: begin
carla: read killa @dora
carla: begin
carla: write inti = t496
carla: share inti @bruno
bruno: begin
bruno: read inti @carla
dora: commit
bruno: begin
bruno: write killa = t502
bruno: share yaku @bruno
bruno: begin
bruno: read yaku @bruno
carla: begin
carla: write inti = t507
carla: share inti @carla
carla: begin
carla: read inti @carla
bruno: read inti
ana: review
ana: commit
carla: share yaku @dora
dora: begin
dora: read yaku @carla
carla: review
carla: commit
dora: review
dora: commit
carla: review
carla: commit
ana: share wasi @ana
ana: begin
ana: read wasi @ana
bruno: begin
bruno: write yaku = t527
bruno: begin
bruno: write yaku = t529
carla: share inti @ana
ana: begin
ana: read inti @carla
bruno: review
bruno: commit
bruno: share yaku @ana
ana: begin
ana: read yaku @bruno
ana: share wasi @bruno
bruno: begin
bruno: read wasi @ana
dora: read inti @carla
carla: begin
carla: write inti = t543
carla: share inti @dora
dora: begin
dora: read inti @carla
ana: share wasi @bruno
bruno: begin
bruno: read wasi @ana
ana: review
ana: commit
