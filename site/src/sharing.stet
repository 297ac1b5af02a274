// Ways to take a creature away: as a link, as a picture, or on paper.
import browser
import icons { Icon }
import router
import widgets/toasts
import ./camera { Frame }
import ./design { Design }
import ./links
import ./picture
import ./scene
import ./sketches
import ./stage
import ./studio

const photo_frame = Frame { width: 2000.0, height: 1500.0, margin: 190.0 }

// The address opens a creature, and then follows her changes to it. This is the one that it opens
// now. A link that can't be read opens the dog, and is left for her to mend.
var addressed: Design? = none

task read_address {
  if router.query("animal") is some(code) {
    if links.from_code(code) is some(linked) {
      studio.start_from(linked.named(router.query("name") else ""))
    } else {
      toasts.show("That link's creature couldn't be read, so here's a dog.", kind: :warning)
    }
  }

  @addressed = studio.current
}

// A browser may refuse to change the address more than 100 times in 30 seconds. So after this many
// changes in that time, the next ones wait for a pause.
const most_prompt_writes = 60

var recent_writes = List<Moment>()

task follow_design {
  run while @addressed is not none
  restart on studio.current

  if studio.current == @addressed { return }
  now = Clock.now()
  @recent_writes.retain(moment => now - moment < 30s)
  if @recent_writes.size >= most_prompt_writes { await sleep(200ms) }
  @recent_writes.push(now)
  write_address()
}

fn write_address() {
  @addressed = studio.current
  (code, name) = (links.code_for(studio.current), studio.current.given_name.trim())
  if name.is_empty() {
    router.replace("?animal={code}")
  } else {
    router.replace("?animal={code}&name={name}")
  }
}

fn copy_link() {
  write_address()
  if await Clipboard.write(window.location.href) {
    toasts.show("The link is copied.", kind: :success)
  } else {
    toasts.show("This browser wouldn't copy the link. It's in the address bar.", kind: :warning)
  }
}

fn save_picture() {
  file_name = "{studio.name}.png"
  canvas = document.create_element("canvas")
  canvas.width = photo_frame.width
  canvas.height = photo_frame.height
  pen = canvas.get_context("2d") else return
  picture.paint(pen, scene.portrait(studio.model, photo_frame, stage.turn))
  pen.global_composite_operation = :destination_over
  pen.fill_style = "#fdf6fb"
  pen.fill_rect(0, 0, photo_frame.width, photo_frame.height)
  if await canvas.blob("image/png") is some(blob) {
    Files.download(File([blob], file_name, type: "image/png"))
  } else {
    toasts.show("This browser wouldn't make the picture.", kind: :error)
  }
}

pub view SharingButtons() {
  <div class="row end sharing">
    <button class="ghost" on.click={await copy_link()}><Icon name={icons.link}/>"Copy link"</button>
    <button class="ghost" on.click={await save_picture()}>
      <Icon name={icons.download}/>"Save picture"
    </button>
    <button class="ghost" on.click={await sketches.print_page()}>
      <Icon name={icons.printer}/>"Print"
    </button>
  </div>
}
