# Shows what cases.script left, and then carries on with the unfinished work.
entries
groups
history
ana: status
bruno: status
carla: status
dora: status
eva: status
gabi: status
hugo: status
ines: status
juan: status
kusi: status
luz: status
mario: status
nina: status
olga: status
rumi: status
ñusta: begin
ñusta: read wasi @ana
ñusta: read t'anta @ana
bruno: commit
bruno: review
bruno: commit
ana: commit
carla: review
carla: write ch'aska = morning star
carla: commit
ines: commit
nina: review
olga: commit
