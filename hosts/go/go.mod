module canalboats

go 1.24
