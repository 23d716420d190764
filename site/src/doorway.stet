// What goes around the screens that someone sees before they've signed in.
import messages
import ./language { LanguageLink }

table Say  | text: Literal? {
  app_name | `Papers for the Next Trip`
  lead     | `Ask the school for a transfer or a certificate. See which trip to the district office it goes on, or which paper to renew first.`
}

Say is translated

pub view Doorway(children: view()) {
  <div class="doorway">
    <main>
      <div class="stack">
        <h1>{say(:app_name)}</h1>
        <p>{say(:lead)}</p>
        <div><LanguageLink/></div>
      </div>
      children()
    </main>
    <Mountains/>
  </div>
}

// The school, and the road down to the district office.
view Mountains() {
  <svg viewBox="0 0 1200 220" preserveAspectRatio="xMidYMin slice" aria-hidden="true">
    <circle cx="742" cy="52" r="30" fill="#e09b2d"/>
    <path
      fill="#7682b8"
      d="M0 120 110 50l80 60L330 14l130 100L590 22l140 98 120-70 70 46 110-82 170 112v94H0z"
    />
    <path
      fill="#d9def0"
      d="m330 14 52 40-30-6-18 16-18-18-38 4zm260 8 52 36-30-4-20 16-14-18-34 4zm440-8 56 37-34-5-18 16-16-16-36 4z"
    />
    <path fill="#35458f" d="m0 160 170-52 190 56 170-50 210 44 190-46 270 60v48H0z"/>
    <path fill="#1f6f6b" d="M0 196q250-10 460-36 120-10 300 20t440 4v36H0z"/>
    <path
      fill="none"
      stroke="#f3e3c3"
      stroke-width="3"
      stroke-dasharray="9 7"
      d="M512 170q130 2 84 17t150 33"
    />
    <path fill="#f3e3c3" d="M478 148h40v21h-40z"/>
    <path fill="#a3283c" d="m472 149 26-17 26 17zm22 8h8v12h-8z"/>
  </svg>
}
