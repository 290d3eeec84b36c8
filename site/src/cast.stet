// The names, servers and providers in the story of Tallow & Wick, which is becoming Lumen.
import ./clock { hour }

pub type Service = web | mail

pub table Server | label: Str | service: Service | is_old: Bool | address: Str {
  old_web        | "Old web"  | :web             | true         | "192.0.2.10"
  old_mail       | "Old mail" | :mail            | true         | "192.0.2.25"
  new_web        | "New web"  | :web             | false        | "203.0.113.10"
  new_mail       | "New mail" | :mail            | false        | "203.0.113.25"
}

pub table old_server(service: Service) -> Server {
  :web  => :old_web
  :mail => :old_mail
}

// The claims about retiring go through `old_server`, so it's pinned down here.
claim every service: Service {
  old_server(service).is_old and old_server(service).service == service
}

pub table new_server(service: Service) -> Server {
  :web  => :new_web
  :mail => :new_mail
}

pub table Name | label: Str            | short: Str    | service: Service | is_old: Bool {
  tallow       | "tallow.example"      | "tallow"      | :web             | true
  www_tallow   | "www.tallow.example"  | "www.tallow"  | :web             | true
  mail_tallow  | "mail.tallow.example" | "mail.tallow" | :mail            | true
  lumen        | "lumen.example"       | "lumen"       | :web             | false
  www_lumen    | "www.lumen.example"   | "www.lumen"   | :web             | false
  mail_lumen   | "mail.lumen.example"  | "mail.lumen"  | :mail            | false
}

// A provider's overstay is how many minutes it goes on using a copy that has expired.
pub table Provider | label: Str  | overstay: u16 {
  northline        | "Northline" | 0
  kestrel          | "Kestrel"   | 0
  harbor           | "Harbor"    | 0
  campus           | "Campus"    | 0
  thrifty          | "Thrifty"   | 3 * hour
  molasses         | "Molasses"  | 6 * hour
}
