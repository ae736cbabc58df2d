# Leaves every kind of unfinished work in a store. Each case has its own editors and headwords.

# Drafts, invitations and a reading. Ana's text changes after Bruno has read it.
ana: begin
ana: write wasi = house
ana: write t'anta = bread
ana: share wasi @bruno @ñusta
bruno: begin
bruno: read wasi @ana
ana: write wasi = home
ana: write wasi = home

# Carla has yet to review one withdrawal, and has reviewed another.
dora: begin
dora: write yaku = water
dora: write nina = fire
dora: share yaku @carla
dora: share nina @carla
carla: begin
carla: read yaku @dora
carla: read nina @dora
dora: withdraw nina
carla: review
carla: commit
dora: abort
dora: begin
dora: write yaku = unu

# A circle that has committed, and a reader who followed it.
eva: begin
eva: write inti = sun
eva: share inti @fidel @gabi
fidel: begin
fidel: write killa = moon
fidel: share killa @eva
gabi: begin
gabi: read inti @eva
gabi: commit
eva: read killa @fidel
fidel: read inti @eva
eva: commit
fidel: commit

# A circle that waits for Ines, who has resumed editing.
hugo: begin
hugo: write mayu = river
hugo: share mayu @ines
ines: begin
ines: write qucha = lake
ines: share qucha @hugo
hugo: read qucha @ines
ines: read mayu @hugo
ines: commit
ines: resume
hugo: commit

# A circle that was sent back, as both drafted one headword.
juan: begin
juan: write sara = maize
juan: share sara @kusi
kusi: begin
kusi: write sara = corn
kusi: share sara @juan
juan: read sara @kusi
kusi: read sara @juan
juan: commit
kusi: commit

# A replaced entry. Luz read the old one, Mario would replace it, Nina read an early draft of the
# new one, and Olga read both the old one and the last draft.
luz: begin
luz: read inti
mario: begin
mario: write inti = the sun
nina: begin
olga: begin
olga: read inti
pablo: begin
pablo: read inti
pablo: write inti = sun, a god
pablo: share inti @nina @olga
nina: read inti @pablo
pablo: write inti = sun, and its god
olga: read inti @pablo
pablo: commit

# A circle in which Sisa would replace an entry that Rumi has read, by a draft that he never saw. It
# committed in 1/, and later builds hold it back.
rumi: begin
rumi: read killa
rumi: write tuta = night
rumi: share tuta @sisa
sisa: begin
sisa: read killa
sisa: write killa = moon, month
sisa: write quyllur = star
sisa: share quyllur @rumi
rumi: read quyllur @sisa
sisa: read tuta @rumi
rumi: commit
sisa: commit
