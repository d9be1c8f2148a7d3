import system { FakeLog, FakeStdout }

test "the demo's own copies of the codes stay right" {
  var stdout = FakeStdout.new()
  code = with Console = edit stdout, Log = FakeLog.new() { main() }
  expect code == 0
  expect stdout.out.utf8_lossy() == """
    adding crow changes the codes of flier
    making bat a kind of flier changes the codes of bat
    making animal a kind of bat is refused, as it makes a cycle of bat, mammal, animal

             code       mask       value      is a kind of
    animal   000000001  000000001  000000001  animal
    mammal   000000011  000000010  000000010  animal, mammal
    bird     000000101  000011100  000000100  animal, bird
    flier    001000001  001000000  001000000  animal, flier
    dog      000001111  000011100  000001100  animal, mammal, dog
    crow     001100101  000100000  000100000  animal, bird, flier, crow
    bat      001001011  000011100  000001000  animal, mammal, flier, bat

    nearest to bat and dog: mammal
    nearest to bat and crow: flier
    nearest to dog and crow: animal

    """
}
