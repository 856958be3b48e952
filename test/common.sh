# What the shell scripts share. They run the built program, $PROGRAM, on the index in "idx".

tagindex() { "$PROGRAM" idx "$@"; }

expect() {
  [ "$1" = "$2" ] || { echo "expected '$2', but got '$1'"; exit 1; }
}
