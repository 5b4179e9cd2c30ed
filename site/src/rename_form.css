form { overflow-wrap: anywhere }
select { min-width: 0; text-overflow: ellipsis }
