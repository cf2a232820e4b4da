note() {
  [ ! -d "$stick/$1" ] || stop "The folder $1 on the stick is in the note's way. Move it, and run this again."
  printf %s "$2" | base64 -d > "$stick/$1"
}
