{
  "people": [
    {"id": 1, "name": "Henri Martin", "is_living": false, "born_to": [], "adoptions": []},
    {"id": 2, "name": "Odile Petit", "is_living": false, "born_to": [], "adoptions": []},
    {"id": 3, "name": "Paul Martin", "is_living": false, "born_to": [1, 2], "adoptions": []},
    {"id": 4, "name": "Jeanne Martin", "is_living": false, "born_to": [1, 2], "adoptions": []},
    {"id": 5, "name": "Anne Roux", "is_living": false, "born_to": [], "adoptions": []},
    {"id": 6, "name": "Sophie Blanc", "is_living": true, "born_to": [], "adoptions": []},
    {"id": 7, "name": "Claire Martin", "is_living": false, "born_to": [3, 5], "adoptions": []},
    {"id": 8, "name": "Marc Martin", "is_living": false, "born_to": [3, 5], "adoptions": []},
    {"id": 9, "name": "Luc Martin", "is_living": false, "born_to": [3, 6], "adoptions": []},
    {"id": 10, "name": "Denis Faure", "is_living": true, "born_to": [3, 5], "adoptions": [{"by": 11, "kind": "full"}, {"by": 12, "kind": "full"}]},
    {"id": 11, "name": "Bernard Faure", "is_living": false, "born_to": [], "adoptions": []},
    {"id": 12, "name": "Yvonne Faure", "is_living": true, "born_to": [], "adoptions": []},
    {"id": 13, "name": "Émile Martin", "is_living": true, "born_to": [9, 14], "adoptions": []},
    {"id": 14, "name": "Nadia Haddad", "is_living": true, "born_to": [], "adoptions": []},
    {"id": 15, "name": "Inès Garnier", "is_living": true, "born_to": [16], "adoptions": [{"by": 8, "kind": "simple"}]},
    {"id": 16, "name": "Lucie Garnier", "is_living": true, "born_to": [], "adoptions": []},
    {"id": 17, "name": "Hugo Lambert", "is_living": true, "born_to": [4, 18], "adoptions": []},
    {"id": 18, "name": "René Lambert", "is_living": false, "born_to": [], "adoptions": []}
  ]
}
