// Which form is open. A form for something new gets its id as it opens, so that sending it twice
// can't add it twice.
import page
import ../rules/feeding { Feeding }
import ../rules/food_web { Id, Subject }

pub type Form = species(Id) | link(Id, Feeding) | name(Id, Subject)

pub var form: Form? = none

pub fn open(chosen: Form) { @form = chosen }

pub fn close() { @form = none }

pub fn add_species() { open(:species(page.uuid())) }

pub fn add_link(pair: Feeding) { open(:link(page.uuid(), pair)) }

pub fn add_name(subject: Subject) { open(:name(page.uuid(), subject)) }
