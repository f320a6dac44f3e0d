# An abbreviation, and then what it stands for.
&     and
cfg   config
db    database
i18n  internationalization
img   images
src   source
str   string
tmp   temporary
usr   user
util  utility
wip   work in progress
