#!/bin/sh
# Makes each file that $PROGRAM reads into each kind of link. One that leads out of its folder is
# refused in one line, and any other is followed. It runs in an empty folder.
set -eu

"$PROGRAM" make original --seed 1
head -c 8192 /dev/zero > blank

# Moves $file to the path $2, leaves a link to $3 and runs the commands in $4. Then it checks that a
# restore ends with the message $1, or else succeeds if that's empty.
try_link() (
  rm -rf top
  mkdir top
  cd top
  top=$(pwd -P)
  cp -r ../original cart
  cp -r ../original old
  cp ../blank old/save.bin
  mkdir -p "$(dirname "$2")"
  mv "$file" "$2"
  ln -s "$(echo "$3" | sed "s|^TOP|$top|")" "$file"
  eval "${4-}"

  code=0
  "$PROGRAM" restore cart old -o backup > out 2> err || code=$?
  if [ -z "$1" ]; then
    [ "$code" = 0 ] && [ ! -s err ] && [ -L "$file" ] && cmp ../blank cart/save.bin && exit
  else
    [ "$code" = 2 ] && [ ! -s out ] && echo "prober: \"$file\"$1" | cmp -s - err && exit
  fi

  echo "$file, linked to $3: got exit code $code and: $(cat err)"
  exit 1
)

outside=' is a link to outside its folder, so copy the file in'
missing=': no such file or folder'

for file in cart/cartridge.json cart/rom.bin cart/save.bin old/rom.bin old/save.bin; do
  folder=$(dirname "$file")
  link_the_folder="mv $folder real && ln -s real $folder"

  try_link "$outside" x ../x
  try_link "$outside" x TOP/x
  try_link "$outside" x ../x "cp x $folder/x"
  try_link "$outside" x ../x "$link_the_folder"
  try_link "$outside" x ../gone
  try_link "$outside" x ..
  try_link "$outside" x next "ln -s ../x $folder/next"
  try_link "$outside" x up/x "ln -s .. $folder/up"
  try_link "$outside" x sub/../../x "mkdir $folder/sub"
  try_link "$outside" x "TOP/$folder/../x"
  try_link "$outside" "${folder}2/x" "TOP/${folder}2/x"
  try_link "$outside" "other/$file" "../other/$file"
  try_link "$outside" "other/$folder/x" "TOP/other/$folder/x"

  try_link '' "$folder/x" x
  try_link '' "$folder/x" ./sub//../x "mkdir $folder/sub"
  try_link '' "$folder/x" sub/next "mkdir $folder/sub && ln -s ../x $folder/sub/next"
  try_link '' "$folder/x" "../$folder/x"
  try_link '' "$folder/x" "TOP/$folder/x"
  try_link '' "$folder/x" "TOP/alias/$folder/x" 'ln -s . alias'
  try_link '' "$folder/$folder/x" "TOP/$folder/$folder/x"
  try_link '' "$folder/x" x "$link_the_folder"
  try_link '' "$folder/x" TOP/real/x "$link_the_folder"
  try_link '' "$folder/x" "TOP/$folder/x" "$link_the_folder"

  try_link "$missing" x gone
  try_link "$missing" x "TOP/$folder/gone"
  try_link ': the path or the operation is invalid' x "$(basename "$file")"
done

# Another folder of the same command is outside too.
file=old/rom.bin
try_link "$outside" x ../cart/rom.bin
