import icons { Icon }
import locale
import router

// A link to the other language, which the device then remembers.
pub view LanguageLink() {
  if locale.language().starts_with("es") {
    <a class="button ghost" href={address_in("en")} lang="en">
      <Icon name={icons.languages}/>"English"
    </a>
  } else {
    <a class="button ghost" href={address_in("es")} lang="es">
      <Icon name={icons.languages}/>"Español"
    </a>
  }
}

// A mailed link's code is in the fragment, so that has to stay.
fn address_in(language: Str) -> Href {
  fragment = router.fragment()
  if fragment.is_empty() { "?lang={language}" } else { "?lang={language}#{fragment}" }
}
