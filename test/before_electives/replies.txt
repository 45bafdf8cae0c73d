/cases/m0664a0722cf438b129e6e51dc74008f4 {"student":"m0664a0722cf438b129e6e51dc74008f4","stage":"posted","program":"BSC","transcript":[{"institution":"STATE","code":"M1","title":"M1","credits":5.00,"year":2024,"grade":"B","topics":["limits"]},{"institution":"STATE","code":"ASL","title":"ASL","credits":4.00,"year":2024,"grade":"B","topics":[]}],"matches":[{"combination":{"institution":"STATE","courses":["M1"],"target":"CALC"},"department":"MATH","status":"approved"}],"credit":{"earned":9.00,"awarded":4.00,"awards":[{"combination":{"institution":"STATE","courses":["M1"],"target":"CALC"},"title":"Calculus","credits":4.00,"requirement":"Math"}],"requirements":[{"name":"Math","required":4.00,"counted":4.00}],"unused":[{"institution":"STATE","code":"ASL"}],"is_best_fit":true},"version":"46717c7799e9d98237af5bd023ab6c2f76705e20eb09c96db33c93e4ebf57cb6"}
/cases/m0664a0722cf438b129e6e51dc74008f4/statement {"student":"m0664a0722cf438b129e6e51dc74008f4","program":"BSC","posted_by":"m0664a0722c8c388639697e64e2acf692","posted_at":"2027-01-09T10:22:13.372Z","credit":{"earned":9.00,"awarded":4.00,"awards":[{"combination":{"institution":"STATE","courses":["M1"],"target":"CALC"},"title":"Calculus","credits":4.00,"requirement":"Math"}],"requirements":[{"name":"Math","required":4.00,"counted":4.00}],"unused":[{"institution":"STATE","code":"ASL"}],"is_best_fit":true}}
/cases/m0664a0722cf438b129e6e51dc74008f4/history {"items":[{"by":"m0664a0722cc6523cafb7b967dd8f4353","at":"2027-01-09T10:22:13.370Z","combination":{"institution":"STATE","courses":["M1"],"target":"CALC"},"action":"approve","note":"Because."}]}
/cases/m0664a0722d070ef07ad68566067d4f8f/history {"items":[{"by":"m0664a0722cc6523cafb7b967dd8f4353","at":"2027-01-09T10:22:13.371Z","combination":{"institution":"STATE","courses":["M1"],"target":"CALC"},"action":"refuse","note":"Because."},{"by":"m0664a0722d070ef07ad68566067d4f8f","at":"2027-01-09T10:22:13.371Z","combination":{"institution":"STATE","courses":["M1"],"target":"CALC"},"action":"appeal","note":"Because."}]}
/appeals {"items":[{"student":"m0664a0722d070ef07ad68566067d4f8f","combination":{"institution":"STATE","courses":["M1"],"target":"CALC"},"status":"appealed"}]}
/programs/BSC {"title":"Science","requirements":[{"name":"Math","credits":4.00,"courses":["CALC"]}]}
