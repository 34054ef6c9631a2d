// Starting another rug, and keeping one in a file.
import browser
import icons { Icon }
import json
import uploads
import ../rules/rug { Rug }
import ../workshop
import ./new_rug { NewRugDialog }

// This is several times what the largest rug takes.
const largest_file = 4_000_000

pub view Filing() {
  var is_starting = false

  <nav class="row screen-only" aria-label="Rugs" style.--gap="0px">
    <button class="ghost small" on.click={@is_starting = true}>
      <Icon name={icons.plus}/>"New rug"
    </button>
    <uploads.FileButton
      class="ghost small"
      accept=".json"
      multiple={false}
      on.files={for file in value { open(file) }}
    >
      <Icon name={icons.folder_open}/>
      "Open"
    </uploads.FileButton>
    <button class="ghost small" on.click={download()}>
      <Icon name={icons.download}/>"Save a copy"
    </button>
  </nav>
  if @is_starting { <NewRugDialog on.close={@is_starting = false}/> }
}

fn download() {
  name = if workshop.rug.order.name.is_blank() { "Rug" } else { workshop.rug.order.name }
  Files.download(File([json.encode(workshop.rug)], "{name}.json"))
}

action open(file: File) {
  skip if running

  text = if Files.size(file) <= largest_file { await Files.read_text(file) } else { none }
  if json.try_decode<Rug>(text else "") is some(opened) {
    _ = await workshop.put_on_loom(opened)
  } else {
    workshop.refuse("“{Files.name(file)}” isn't a rug that was saved here, or it has been damaged.")
  }
}
