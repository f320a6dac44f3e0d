#!/bin/sh
# Runs the built program, $PROGRAM, in an empty folder, on what a simulated disk can't show.
set -eu

printf 'right R AY1 T\nwrite R AY1 T\n' > sounds
printf 'cfg config\nusr user\ninc include\ndb database\n' > short
sayable() { "$PROGRAM" "$@" --sounds sounds --abbreviations short; }
snapshot() { find "$1" -printf '%p %y %i %m %T@ %C@ %l\n' | sort; }
names() { (cd "$1" && find . -printf '%p %y %l\n' | sort); }
fail() { echo "$1"; exit 1; }

# A script still runs, and a renamed file is the same file.
mkdir -p tree/inc outside
printf '#!/bin/sh\n. ./inc/usr_cfg.sh\necho "$greeting"\n' > tree/run
echo 'greeting=hello' > tree/inc/usr_cfg.sh
echo data > tree/old_db
chmod 751 tree/run tree/old_db
identity=$(stat -c '%i %a %Y' tree/old_db)

# A pipe isn't opened, a link isn't followed, and a name needn't be UTF-8.
mkfifo tree/db_pipe
echo old_db > outside/db
ln -s ../outside tree/db_elsewhere
ln -s nowhere tree/db_broken
odd=$(printf '\377')
touch "tree/$odd db" "tree/-$odd cfg"
echo "-$odd cfg" > tree/list

names tree > original
snapshot tree > before
sayable tree --dry-run > preview
snapshot tree | cmp - before || fail "the dry run changed something"
sayable tree > report
cmp preview report || fail "the dry run showed something else"

[ "$(cd tree && ./run)" = hello ] || fail "the script broke"
[ "$(cat tree/include/user_config.sh)" = greeting=hello ] || fail "the links lead elsewhere"
[ "$(stat -c '%i %a %Y' tree/old_database)" = "$identity" ] || fail "it's another file"
[ -p tree/database_pipe ] || fail "the pipe wasn't renamed"
[ "$(readlink tree/database_broken)" = nowhere ] || fail "the broken link wasn't renamed"
[ -f tree/database_elsewhere/db ] || fail "it went outside the tree"
[ -f "tree/$odd database" ] || fail "the odd name wasn't renamed"
[ "$(readlink "tree/-$odd config")" = "-$odd cfg" ] || fail "the odd name wasn't linked"

snapshot tree > finished
[ -z "$(sayable tree)" ] || fail "the second run found more to do"
snapshot tree | cmp - finished || fail "the second run changed something"

# The record goes with a copy of the tree, whose inodes and dates are all new.
cp -R tree copy
"$PROGRAM" copy --undo 1 > report
"$PROGRAM" tree --undo 1 | cmp - report || fail "the copy was undone differently"
names tree | cmp - original || fail "the undo left other names"
names copy | cmp - original || fail "the undo left other names in the copy"

# What a run skipped counts once it has changed, however soon and whatever its date.
mkdir -p quick/old
touch quick/db
echo database > quick/old/notes
sayable quick --skip old > report
echo database > quick/old/more
touch -d 2001-01-01 quick/old/more
"$PROGRAM" quick --undo 1 > report && fail "the mention was missed"
rm quick/old/more
"$PROGRAM" quick --undo 1 > report || fail "a file that hadn't changed counted"

# She may choose a pipe, or a name that isn't UTF-8, and a file may have a slash after it.
ln -s "$PWD/tree/$odd db" shortcut
sayable tree --only db_pipe/ --only "./-$odd cfg" --only "$PWD/shortcut" > report
[ "$(wc -l < report)" = 3 ] && [ -f tree/old_db ] || fail "more than her part was changed"
[ -p tree/database_pipe ] && [ -f "tree/$odd database" ] && [ -L "tree/-$odd config" ] ||
  fail "her part wasn't finished"
sayable tree --only db_elsewhere > report 2> errors && fail "a path out of the tree was taken"
grep -q db_elsewhere errors || fail "the path wasn't named"

# The record is hers alone, whatever the umask and whatever mode it had.
for mask in 000 022 277; do
  mkdir "mask$mask"
  for name in cfg db; do
    touch "mask$mask/$name"
    (umask $mask; sayable "mask$mask") > report
    [ "$(stat -c %a "mask$mask/.sayable")" = 600 ] || fail "the record isn't private"
    chmod 666 "mask$mask/.sayable"
  done
done

# A list may come down a pipe.
mkdir pair
touch pair/right pair/write
echo '5 right' | sayable pair --usage /dev/stdin > report
[ -f pair/write_2 ] || fail "the usage list wasn't followed"

# A change that can't be printed is still on record.
mkdir unprinted
touch unprinted/cfg
sayable unprinted > /dev/full 2> errors && fail "the lost output went unnoticed"
grep -q 'rename cfg to config' errors || fail "the old name is on no record"
[ "$("$PROGRAM" unprinted --history)" = '1: rename cfg to config (abbreviated)' ] || fail "no history"
"$PROGRAM" unprinted --undo 1 > /dev/full 2> errors && fail "the undo's lost output went unnoticed"
grep -q 'rename config back to cfg' errors || fail "the undo wasn't reported"
[ "$(ls -A unprinted)" = cfg ] || fail "the record outlived its last change"

# A path may be longer than the system's limit of 4,096 bytes.
mkdir -p "deep/$(yes cfg_folder | head -n 500 | tr '\n' /)"
sayable deep --dry-run > preview
sayable deep > report
cmp preview report || fail "the dry run of the deep tree showed something else"
[ "$(wc -l < report)" = 500 ] || fail "the deep tree wasn't finished"
[ "$(find deep -name config_folder | wc -l)" = 500 ] || fail "the deep tree wasn't renamed"
"$PROGRAM" deep --undo 1 > report
[ "$(find deep -name cfg_folder | wc -l)" = 500 ] || fail "the deep tree wasn't put back"
rm -r deep
