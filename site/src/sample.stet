// The book that a new visitor sees. It has one problem of each kind, for them to mend.
import ./book { Book }
import ./plain_text

pub fn sample_book() -> Book { plain_text.read_book(sample_text) }

const sample_text = """
  Title: The Sourdough Handbook

  What bread is made of
    Flour
      Introduces: protein, starch
    Water and salt
      Introduces: hydration
      Relies on: baker’s percentage
    How dough holds together
      Introduces: gluten
      Relies on: protein, hydration
  The starter
    Wild yeast
      Introduces: fermentation
      Relies on: starch
    Raising a starter
      Introduces: starter
      Relies on: fermentation, hydration
    Under the microscope (optional)
      The bacteria
        Introduces: acidity
        Relies on: fermentation
      Enzymes at work
        Introduces: amylase
        Relies on: starch, acidity
  Making the dough
    Reading a formula
      Introduces: baker’s percentage
    Mixing
      Introduces: autolyse
      Relies on: gluten, starter
    The first rise
      Introduces: bulk rise
      Relies on: fermentation, autolyse
    Shaping
      Introduces: surface tension
      Relies on: gluten, bulk rise
  Baking
    A night in the fridge
      Introduces: cold proof
      Relies on: bulk rise, acidity
    Steam and heat
      Introduces: oven spring
      Relies on: cold proof
    Scoring
      Relies on: oven spring, surface tension
  When it goes wrong
    Dense loaves
      Relies on: starter, crumb
    Flat loaves
      Relies on: surface tension, oven spring
  """
