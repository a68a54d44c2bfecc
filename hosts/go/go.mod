module cupboard

go 1.24
