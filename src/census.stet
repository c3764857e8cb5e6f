// Totals a map's boundaries by class.
import ./catalog { Catalog }
import ./length { Length }

// `class` is a position in the catalog, or none for a general boundary.
pub data Classified { class: Size?, length: Length }

pub data Row { name: Text, count: Size, length: Length }

// `classes` has the classes that occur, in the catalog's order. `special` is a subtotal of those.
pub data Census { classes: List<Row>, general: Row, special: Row, all: Row }

pub fn Census.new(catalog: Catalog, boundaries: [Classified]) -> Census {
  require every boundary in boundaries {
    if boundary.class is some(at) { at < catalog.entries.size }
  }

  // Every boundary is counted once, in its own row.
  claim result.classes.sum(row => row.count) + result.general.count == boundaries.size
  claim result.general.count == boundaries.count(boundary => boundary.class is none)
  claim every at, entry in catalog.entries {
    count = boundaries.count(boundary => boundary.class == at)
    count == 0 or any row in result.classes { row.name == entry.name and row.count == count }
  }

  var classes = List<Row>()
  for at, entry in catalog.entries {
    invariant classes.sum(row => row.count)
      == boundaries.count(boundary => boundary.class is some(class) and class < at)

    members = boundaries.filter(boundary => boundary.class == at)
    if not members.is_empty() { classes.push(Row(entry.name, members)) }
  }

  Census {
    classes,
    general: Row("general", boundaries.filter(boundary => boundary.class is none)),
    special: Row("special", boundaries.filter(boundary => boundary.is_special(catalog))),
    all: Row("all", boundaries),
  }
}

// Σ1 is a low-angle boundary.
fn Classified.is_special(self, catalog: Catalog) -> Bool {
  @class is some(at) and catalog.entries[at].sigma != 1
}

fn Row.new(name: Str, members: [Classified]) -> Row {
  Row { name, count: members.size, length: length.total(members.map(member => member.length)) }
}
