// Ways to take a finished town away from the page.
import browser
import icons { Icon }
import router
import widgets/toasts
import ./art/postcard
import ./names
import ./rules/census
import ./rules/flaws
import ./rules/link
import ./rules/wishes
import ./scene

pub view Sharing() {
  <button on.click={await save_picture()}><Icon name={icons.download}/>"Save a picture"</button>
  <button on.click={await copy_link()}><Icon name={icons.link}/>"Copy a link"</button>
}

fn save_picture() {
  town = scene.whole_exhibit
  name = names.name_of(scene.exhibit)
  sprites = census.sprites_in(town).with_noun("sprite", "sprites")
  stars = wishes.stars_in(town).with_noun("star", "stars")
  caption = "{stars}  ·  {sprites}  ·  {flaws.perfection(town)}% perfect  ·  Six Sided Frost Town"
  picture = await postcard.draw(town, name, caption).blob("image/png")
    else return toasts.show("This browser couldn't make the picture.", kind: :error)
  Files.download(File([picture], "{name.lower_ascii()}.png", type: "image/png"))
}

fn copy_link() {
  code = link.code_for(scene.exhibit.record())
  address = "{window.origin}{window.location.pathname}?town={code}"
  if await Clipboard.write(address) {
    toasts.show("The link is copied. Whoever opens it will see this town grow.", kind: :success)
  } else {
    // The town may have been opened by an old link, which isn't the one to pass on.
    if scene.screen == :finished { router.replace(scene.address_of(scene.exhibit)) }
    toasts.show("This browser wouldn't copy it. The page's address is the same link.", kind: :error)
  }
}
