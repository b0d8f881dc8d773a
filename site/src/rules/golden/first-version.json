{"specimens":[{"id":1,"sheet":{"label":"Müller  7","locality":"","folder":"","leaf":"oval","flower":"yellow"},"place":{"genus":4,"species":4}},{"id":2,"sheet":{"label":"Ito 1","locality":"","folder":"","leaf":"oval","flower":"yellow"},"place":{"genus":4,"species":4}},{"id":3,"sheet":{"label":"s.n.","locality":"","folder":"","leaf":"oval","flower":"yellow"}}],"names":[{"id":5,"type_specimen":2,"spelling":{"genus":"Neo-velmora"},"author":"Ashby","date":{"in_year":1798},"standing":"ordinary"},{"id":6,"type_specimen":2,"spelling":{"genus":"Velmora","epithet":"uva-ursi"},"author":"Ashby","date":{"in_month":[1843,5]},"standing":"protected"},{"id":7,"type_specimen":1,"spelling":{"genus":"X","epithet":"y"},"author":"Ashby","date":{"on_day":"1843-05-21"},"standing":"protected"}],"rulings":[{"chosen":7,"over":6}],"next_id":8}
