import artstore { Error, Store }
import ../device { Device }
import ./samples { drawing, files_in, noise, zeros }
import ./version_2 { hash_of_disk, the_old_store, version_on_disk }

fn old_files() -> Map<Text, List<u8>> { Map.of_pairs([("a", zeros(1 << 20)), ("b", drawing())]) }

test "an old store opens with its files, and no byte of it changes" {
  with Device = the_old_store() {
    before = hash_of_disk()
    expect files_in(Store.open()) == old_files()
    expect hash_of_disk() == before
  }
}

test "an old store keeps its version and its sizes until it gets a new chunk" {
  with Device = the_old_store() {
    var store = Store.open()
    store.save("c", drawing())
    expect store.save("d", drawing(10) + noise(1, 1 << 20)) fails Error.disk_full
    expect store.delete(["a", "b"]) == 32_768
    expect version_on_disk() == '2' and store.stats().stored_bytes == 1_882_964

    store.save("a", zeros(1 << 20))
    expect version_on_disk() == '3' and Store.open().stats().stored_bytes == 1_882_964 + 139
  }
}
