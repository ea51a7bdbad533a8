import artstore { Store }
import ../device { Device }
import ./samples { drawing, files_in, zeros }
import ./version_2 { hash_of_disk, the_old_store }

fn old_files() -> Map<Text, List<u8>> { Map.of_pairs([("a", zeros(1 << 20)), ("b", drawing())]) }

test "an old store opens with its files, and no byte of it changes" {
  with Device = the_old_store() {
    before = hash_of_disk()
    expect files_in(Store.open()) == old_files()
    expect hash_of_disk() == before
  }
}
