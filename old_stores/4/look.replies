inti r15 by pablo = sun, and its god
killa r8 by fidel = moon
group of ana; ana still editing
group of bruno; after ana; bruno still editing
group of carla; carla still editing
group of dora; dora still editing
group of hugo and ines; ines still editing
group of juan and kusi; juan and kusi still editing
group of luz; luz still editing
group of mario; mario still editing
group of nina; nina still editing
group of olga; olga still editing
group of rumi and sisa; rumi and sisa still editing
commit 1: eva wrote inti r7; read killa r8
commit 1: fidel wrote killa r8; read inti r7
commit 2: gabi wrote nothing; read inti r7
commit 3: pablo wrote inti r15; read inti r7
ana: editing
ana: draft t'anta r2 = bread
ana: draft wasi r3 @bruno @ñusta = home
bruno: notice: wasi @ana has changed, so review it
bruno: editing
bruno: to review wasi @ana: read r1, now r3
carla: notice: yaku @dora was withdrawn, so review your work
carla: editing
carla: to review yaku @dora: read r4, now gone
dora: editing
dora: draft yaku r6 = unu
eva: notice: committed together with fidel
eva: no open transaction
gabi: notice: committed
gabi: no open transaction
hugo: waiting for ines
hugo: draft mayu r9 @ines = river
hugo: read qucha @ines r10
ines: editing
ines: draft qucha r10 @hugo = lake
ines: read mayu @hugo r9
juan: notice: sent back, as sara is also drafted by kusi in your group, which can keep one
juan: editing
juan: draft sara r11 @kusi = maize
juan: read sara @kusi r12
kusi: editing
kusi: draft sara r12 @juan = corn
kusi: read sara @juan r11
luz: notice: inti has a new finished entry, so review it
luz: editing
luz: to review inti: read r7, now r15
mario: notice: inti has a new finished entry, so review it
mario: editing
mario: draft inti r13 = the sun
mario: to review inti: not read, now r15
nina: notice: inti @pablo has changed, so review it
nina: notice: inti has a new finished entry, so review it
nina: editing
nina: to review inti @pablo: read r14, now gone
nina: to review inti: not read, now r15
olga: editing
olga: read inti r15
rumi: notice: sent back, as killa @sisa would replace what you read, so ask sisa to share it
rumi: editing
rumi: draft tuta r16 @sisa = night
rumi: read killa r8
rumi: read quyllur @sisa r18
ñusta: notice: you're invited to read wasi @ana
ñusta: began
ñusta: wasi @ana r3 = home
ñusta: refused: ana has no draft of t'anta that's shared with you
bruno: refused: you have to review wasi @ana
bruno: wasi @ana r3 = home
bruno: waiting for ana
ana: committed
ana: that let bruno commit
carla: the yaku @dora that you read is gone
carla: drafted ch'aska r19
carla: committed
ines: committed together with hugo
nina: inti r15 by pablo = sun, and its god
nina: the inti @pablo that you read is gone
olga: committed
