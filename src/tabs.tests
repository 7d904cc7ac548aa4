// Runs random sessions of two tabs, and checks what each hears against a plain list of the saves.
// The model calls nothing of the code's.
import json
import server/scenarios { close }
import ./client { error, patch, publish, published, receive, reload, send, subscribed, with_broker }
import ./protocol { Request, Subscribe }
import ./sketch { modules_of }

with scenarios

type Tab = left | right
type Page = shop | admin | blog
type File = price | post | other
type Hash = missing | one | two
type Back = Int where 0 <= it <= 3

// A preview only reads when it's told to, so its notices may pile up in between.
// It gives the same hash for each of its modules.
type Action =
  | save(File, Hash)
  | load(Tab, Page, Hash)
  | load_since(Tab, Page, Hash, Back)
  | read(Tab)
  | leave(Tab)

type Actions = List<Action> where it.size <= 24

table sketch_of(page: Page) -> Str {
  :shop  => "main > cart; cart* > price; price"
  :admin => "main > price post; price; post*"
  :blog  => "main* > post price; post"
}

fn notices(page: Page, file: File, batch: Int) -> List<Text> {
  match (page, file) {
    (:shop, :price) => [patch(batch, ["price", "cart"])]
    (:admin, :price) => [reload(batch, ["price", "main"])]
    (:admin, :post) => [patch(batch, ["post"])]
    (:blog, :post) => [patch(batch, ["post", "main"])]
    else => []
  }
}

data Save { file: File, hash: Hash }

data ModelTab {
  page: Page? = none,
  hash: Hash = :missing,
  joined: Int = 0,
  heard: Int = 0,  // the batch on its latest receipt
  unread: List<Text> = [],
}

fn ModelTab.has_hash_of(self, save: Save) -> Bool { @hash is not :missing and save.hash == @hash }

// Whether the file's last save under this subscription may have put other code in the preview.
fn ModelTab.may_run_an_edit(self, file: File, saves: [Save]) -> Bool {
  saves[@heard..].last_where(save => save.file == file) is some(last) and not @has_hash_of(last)
}

// Subscribes both the real preview and its model.
fn ModelTab.load(edit self, tab: Tab, page: Page, hash: Hash, since: Int?, saves: [Save]) {
  var expected = replace(edit @unread, [])
  if since is some(batch) and (@page is none or batch < @joined) {
    expected.push(error("since has to be a batch that this connection has been told of"))
    @page = none
  } else {
    if @page is none { @joined = saves.size }
    @page = page
    @hash = hash
    @heard = since else saves.size
    expected.push(subscribed(@heard))
    for at in @heard..saves.size {
      file = saves[at].file
      is_up_to_date =
        saves.last_where(save => save.file == file) is some(last) and @has_hash_of(last)
      if not @has_hash_of(saves[at]) and not is_up_to_date {
        expected.append(notices(page, file, at + 1))
      }
    }
  }

  var modules = modules_of(sketch_of(page))
  if hash is not :missing {
    for edit module in modules { module.hash = hash.name }
  }

  line = json.encode(Request.subscribe(Subscribe { entry: "main", modules, since }))
  expect send(tab.name, line) == expected
  if @page is none { close(tab.name) }
}

test "previews hear what a plain list of the saves says they should" (actions: Actions) {
  with_broker(() => {
    var saves = List<Save>(), tabs = [ModelTab {}, ModelTab {}]
    for action in actions {
      match action {
        :save(file, hash) => {
          save = Save { file, hash }
          for edit model in tabs {
            page = model.page else continue
            if not model.has_hash_of(save) or model.may_run_an_edit(file, saves) {
              model.unread.append(notices(page, file, saves.size + 1))
            }
          }

          saves.push(save)
          saved: Text = if hash is :missing { file.name } else { "{file.name}={hash.name}" }
          expect publish([saved]) == [published(saves.size)]
        }
        :load(tab, page, hash) => tabs[Int(tab)].load(tab, page, hash, none, saves)
        :load_since(tab, page, hash, back) =>
          tabs[Int(tab)].load(tab, page, hash, saves.size - back, saves)
        :read(tab) => expect receive(tab.name) == replace(edit tabs[Int(tab)].unread, [])
        :leave(tab) => if tabs[Int(tab)].page is not none {
          close(tab.name)
          tabs[Int(tab)] = ModelTab {}
        }
      }
    }

    for tab in Tab.all { expect receive(tab.name) == tabs[Int(tab)].unread }
  })
}
