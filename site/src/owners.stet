// What to call an owner, on any screen.
import ../../src/account { Owner }

// The addresses of those who share a name, by their ids. Shell keeps this up to date.
var shared_addresses = Map<Text, Text>()

pub fn set_addresses(addresses: Map<Text, Text>) { @shared_addresses = addresses }

pub fn owner_label(owner: Owner) -> Text {
  address = @shared_addresses.get(owner.account) else return owner.name
  "{owner.name} ({address})"
}
