// Short ways to write the values that tests need.
import ./places { Place }
import ./splits { Daughter }

pub fn place(text: Str) -> Place { places.parse(text) else panic("that's a place") }

pub fn daughter(species: Str, regions: [Str] = []) -> Daughter {
  Daughter { species, range: regions.map(region => place(region)) }
}
