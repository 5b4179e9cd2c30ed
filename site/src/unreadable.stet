// The rescue of saved clubs that couldn't be read. Their exact texts stay on offer as downloads.
import browser
import storage
import ./store { storage_key }

// Each such text that the browser still keeps, with the latest last.
pub var texts = List<Text>()

live other_tabs = storage.watch(storage_key, on.outside_change: find_texts())

task follow_the_saves {
  restart on store.club, store.is_unreadable

  find_texts()
}

// Before the store saves over such a text, it's copied to "club.unread", or if that's taken, to
// "club.unread.2" and so on.
fn find_texts() {
  keys = Storage.keys(:local).filter(key => key.starts_with("{storage_key}.unread"))
  @texts = keys.sorted_by(key => (key.size, key)).filter_map(key => Storage.get(:local, key))
  if store.is_unreadable and Storage.get(:local, storage_key) is some(text) {
    @texts.retain(other => other != text)
    @texts.push(text)
  }
}

pub fn download_text(text: Str) { Files.download(File([text], "unreadable-club.txt")) }

pub view UnreadableWarning() {
  <p class="alert warning unreadable">
    <span>"The club that this browser saved couldn’t be read, so this is the sample."</span>
    if @texts.last() is some(text) {
      <button class="small" on.click={download_text(text)}>"Download its text"</button>
    }
  </p>
}
