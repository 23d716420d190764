import icons { Icon }
import locale

// A link to the other language, which the device then remembers.
pub view LanguageLink() {
  if locale.language().starts_with("es") {
    <a class="button ghost" href="?lang=en" lang="en"><Icon name={icons.languages}/>"English"</a>
  } else {
    <a class="button ghost" href="?lang=es" lang="es"><Icon name={icons.languages}/>"Español"</a>
  }
}
