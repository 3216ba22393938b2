// What's chosen on the menu: a level, and a site's number.
import ./diary { Site }
import ./muddle { Level }

// A digit replaces a number that the game has offered, but adds to one that the player has edited.
type Number = offered(u32) | edited(u32) | erased

pub type Digit = Int where 0 <= it <= 9

pub type Menu { pub level: Level, number: Number }

pub fn Menu.offering(site: Site) -> Menu {
  Menu { level: site.level, number: :offered(site.number) }
}

// Offers the site that follows this one. After the last number comes 0.
pub fn Menu.after(site: Site) -> Menu { Menu.offering(Site { ..site, number: site.number +% 1 }) }

// Returns the site that's chosen, or none if its number has no digits.
pub fn Menu.site(self) -> Site? {
  match @number {
    :offered(number) | :edited(number) => Site { level: @level, number }
    :erased => none
  }
}

pub fn Menu.type_digit(edit self, digit: Digit) {
  kept = if @number is :edited(shown) { Int(shown) } else { 0 }
  @number = :edited(u32.of(kept * 10 + digit) else return)
}

const around_pasted_number = ascii_set(" \r\n")

pub fn Menu.paste_number(edit self, text: Str) {
  claim @level == old @level

  number = text.trim_chars(around_pasted_number).parse_digits(10) else return
  @number = :edited(u32.of(number) else return)
}

pub fn Menu.erase_digit(edit self) {
  @number = match @number {
    :offered(shown) | :edited(shown) if shown >= 10 => :edited(shown / 10)
    else => :erased
  }
}
