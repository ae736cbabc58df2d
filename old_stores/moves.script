# Leaves labeled transactions with drafts, readings and notices, some of which came by a move.
carla: begin
carla: write killa = moon
carla: share killa @bruno
bruno: begin
bruno: read killa @carla
bruno: write inti = sun; see killa
bruno: write unu = water
bruno: share inti @ana
ana/q'ipa: begin
ana/q'ipa: read inti @bruno
ana/q'ipa: commit
bruno: move inti @bruno/later
bruno/b: begin
bruno/b: read inti @bruno
dora/a: begin
dora/a: write wasi = house
dora/a: move wasi @dora
dora/a: read wasi @dora
dora/a: commit
dora: commit
carla: write killa = moon, month
