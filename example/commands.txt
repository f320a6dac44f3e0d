# A word or a phrase on each line.
save
select cell
go to line
