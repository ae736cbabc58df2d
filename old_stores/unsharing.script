# Leaves readers whose invitations were taken back, and an invitation that was given again.
bruno: begin
bruno: write inti = sun
bruno: write unu = water
bruno: share inti @ana @carla @dora @eva
bruno: share unu @carla
ana/b: begin
ana/b: read inti @bruno
carla: begin
carla: read unu @bruno
carla: commit
bruno: unshare inti @ana @dora @eva
bruno: unshare unu @carla
bruno: share inti @eva
bruno: write inti = sun, day
