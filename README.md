# Dialect speaker screening

Decides which locality a survey volunteer can represent, from dates that are only roughly remembered.
