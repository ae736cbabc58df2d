// The files that earlier builds wrote. old_stores/record.sh adds a later build's.
const first_build = embed "../../old_stores/1/"
const second_build = embed "../../old_stores/2/"  // the first to send back for an unread draft
const third_build = embed "../../old_stores/3/"   // the first with labels and moves
const fourth_build = embed "../../old_stores/4/"  // the first to take back invitations

pub fn old_file(build: Int, name: Str) -> List<u8> {
  files: [(Str, [u8])] = match build {
    1 => first_build
    2 => second_build
    3 => third_build
    4 => fourth_build
    else => panic("no such build was recorded")
  }

  (_, contents) = files.first_where(file => file.0 == name) else panic("no such file was recorded")
  contents
}
