test "a name's representative is the first that sounds like it, whatever the hashes" (
  heard: List<u8>,
  hashes: [u32; 2],
) {
  var sounds = Sounds.new(0)
  for sound in heard { sounds.add(hashes[sound % 2], proof_only([])) }
  for position, sound in heard {
    expect sounds.group(position, stored => heard[stored] == sound) == heard.find(sound)
  }
}
