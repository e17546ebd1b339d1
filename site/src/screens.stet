// The screen is in the query string, so that any static host can serve every address.
import router

pub table Screen | label: Str {
  queue          | "Queue"
  functions      | "Functions"
  logbook        | "Logbook"
  handover       | "Handover"
}

pub live current = Screen.from_name(router.query("screen") else "") else :queue

pub fn go_to(screen: Screen) {
  if screen != @current { router.push("?screen={screen.name}") }
}
