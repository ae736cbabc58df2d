# Made 1/spellings.journal, by a build from before these spellings were merged. No later one can.

# Twin entries, one of them under nothing but a soft hyphen, and a draft with a zero-width space.
ana: begin
ana: write t'anta = bread
ana: write t´anta = loaf
ana: write ­ = hidden
ana: commit
ana: begin
ana: write ya​ku = water

# One name has an open transaction, and another has only an invitation.
chʼaska: begin
chʼaska: write quyllur = star
ana: share ya​ku @tꞌika

# A third has neither, and has yet to be told that she committed.
bruno: begin
bruno: write wasi = house
bruno: share wasi @qʼuri
qʼuri: begin
qʼuri: read wasi @bruno
qʼuri: commit
bruno: commit
