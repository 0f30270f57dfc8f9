{"harvests":[{"number":1,"low":{"colonies":[{"place":2,"source":2,"ripeness":100},{"place":7,"source":7,"ripeness":100},{"place":8,"source":7,"ripeness":100},{"place":4,"source":2,"ripeness":97}],"seed_count":2,"fallow":5},"high":{"colonies":[{"place":0,"source":0,"ripeness":100},{"place":6,"source":6,"ripeness":100},{"place":10,"source":10,"ripeness":100},{"place":1,"source":0,"ripeness":100},{"place":4,"source":6,"ripeness":94}],"seed_count":3,"fallow":5}},{"number":2,"low":{"colonies":[{"place":8,"source":8,"ripeness":100},{"place":4,"source":4,"ripeness":100},{"place":3,"source":4,"ripeness":100},{"place":10,"source":8,"ripeness":100}],"seed_count":2,"fallow":2},"high":{"colonies":[{"place":10,"source":10,"ripeness":100},{"place":1,"source":1,"ripeness":100},{"place":4,"source":4,"ripeness":100},{"place":5,"source":4,"ripeness":100},{"place":8,"source":10,"ripeness":97}],"seed_count":3,"fallow":0}},{"number":3,"low":{"colonies":[{"place":3,"source":3,"ripeness":100},{"place":10,"source":10,"ripeness":100},{"place":2,"source":3,"ripeness":100},{"place":9,"source":10,"ripeness":93}],"seed_count":2,"fallow":8},"high":{"colonies":[{"place":4,"source":4,"ripeness":100},{"place":5,"source":5,"ripeness":100},{"place":8,"source":8,"ripeness":100},{"place":3,"source":4,"ripeness":100},{"place":7,"source":5,"ripeness":97}],"seed_count":3,"fallow":10}},{"number":4,"low":{"colonies":[{"place":2,"source":2,"ripeness":100},{"place":9,"source":9,"ripeness":100},{"place":0,"source":2,"ripeness":100},{"place":1,"source":2,"ripeness":95}],"seed_count":2,"fallow":3},"high":{"colonies":[{"place":8,"source":8,"ripeness":100},{"place":3,"source":3,"ripeness":100},{"place":7,"source":7,"ripeness":100},{"place":2,"source":3,"ripeness":100},{"place":6,"source":8,"ripeness":99},{"place":10,"source":8,"ripeness":79}],"seed_count":3,"fallow":4}},{"number":5,"low":{"colonies":[{"place":0,"source":0,"ripeness":100},{"place":1,"source":1,"ripeness":100},{"place":3,"source":1,"ripeness":100}],"seed_count":2,"fallow":2},"high":{"colonies":[{"place":2,"source":2,"ripeness":100},{"place":6,"source":6,"ripeness":100},{"place":10,"source":10,"ripeness":100},{"place":4,"source":2,"ripeness":100},{"place":9,"source":10,"ripeness":95},{"place":3,"source":2,"ripeness":79}],"seed_count":3,"fallow":8}},{"number":6,"low":{"colonies":[{"place":1,"source":1,"ripeness":100},{"place":3,"source":3,"ripeness":100},{"place":4,"source":3,"ripeness":100},{"place":5,"source":3,"ripeness":97}],"seed_count":2,"fallow":0},"high":{"colonies":[{"place":4,"source":4,"ripeness":100},{"place":9,"source":9,"ripeness":100},{"place":3,"source":3,"ripeness":100},{"place":6,"source":4,"ripeness":100},{"place":8,"source":9,"ripeness":93},{"place":11,"source":9,"ripeness":78}],"seed_count":3,"fallow":2}},{"number":7,"low":{"colonies":[{"place":4,"source":4,"ripeness":100},{"place":5,"source":5,"ripeness":100},{"place":6,"source":4,"ripeness":100},{"place":2,"source":4,"ripeness":92}],"seed_count":2,"fallow":1},"high":{"colonies":[{"place":6,"source":6,"ripeness":100},{"place":8,"source":8,"ripeness":100},{"place":11,"source":11,"ripeness":100},{"place":12,"source":11,"ripeness":100},{"place":5,"source":6,"ripeness":93}],"seed_count":3,"fallow":4}},{"number":8,"low":{"colonies":[{"place":6,"source":6,"ripeness":100},{"place":2,"source":2,"ripeness":100},{"place":1,"source":2,"ripeness":100},{"place":5,"source":6,"ripeness":90}],"seed_count":2,"fallow":4},"high":{"colonies":[{"place":11,"source":11,"ripeness":100},{"place":12,"source":12,"ripeness":100},{"place":5,"source":5,"ripeness":100},{"place":9,"source":11,"ripeness":100},{"place":10,"source":11,"ripeness":92}],"seed_count":3,"fallow":6}},{"number":9,"low":{"colonies":[{"place":1,"source":1,"ripeness":100},{"place":5,"source":5,"ripeness":100},{"place":3,"source":1,"ripeness":100},{"place":4,"source":5,"ripeness":99}],"seed_count":2,"fallow":6},"high":{"colonies":[{"place":5,"source":5,"ripeness":100},{"place":9,"source":9,"ripeness":100},{"place":10,"source":10,"ripeness":100},{"place":4,"source":5,"ripeness":100},{"place":7,"source":5,"ripeness":99}],"seed_count":3,"fallow":11}},{"number":10,"low":{"colonies":[{"place":3,"source":3,"ripeness":100},{"place":4,"source":4,"ripeness":100},{"place":5,"source":3,"ripeness":100}],"seed_count":2,"fallow":1},"high":{"colonies":[{"place":10,"source":10,"ripeness":100},{"place":4,"source":4,"ripeness":100},{"place":7,"source":7,"ripeness":100},{"place":3,"source":4,"ripeness":100},{"place":9,"source":10,"ripeness":92}],"seed_count":3,"fallow":5}},{"number":11,"low":{"colonies":[{"place":4,"source":4,"ripeness":100},{"place":5,"source":5,"ripeness":100},{"place":6,"source":4,"ripeness":100}],"seed_count":2,"fallow":3},"high":{"colonies":[{"place":7,"source":7,"ripeness":100},{"place":3,"source":3,"ripeness":100},{"place":9,"source":9,"ripeness":100},{"place":4,"source":3,"ripeness":100},{"place":6,"source":7,"ripeness":93}],"seed_count":3,"fallow":10}},{"number":12,"low":{"colonies":[{"place":5,"source":5,"ripeness":100},{"place":6,"source":6,"ripeness":100},{"place":3,"source":5,"ripeness":100}],"seed_count":2,"fallow":4},"high":{"colonies":[{"place":9,"source":9,"ripeness":100},{"place":4,"source":4,"ripeness":100},{"place":6,"source":6,"ripeness":100},{"place":2,"source":4,"ripeness":100},{"place":8,"source":9,"ripeness":93}],"seed_count":3,"fallow":7}},{"number":13,"low":{"colonies":[{"place":6,"source":6,"ripeness":100},{"place":3,"source":3,"ripeness":100},{"place":8,"source":6,"ripeness":100},{"place":1,"source":3,"ripeness":97}],"seed_count":2,"fallow":5},"high":{"colonies":[{"place":6,"source":6,"ripeness":100},{"place":2,"source":2,"ripeness":100},{"place":8,"source":8,"ripeness":100},{"place":3,"source":2,"ripeness":100},{"place":1,"source":2,"ripeness":98}],"seed_count":3,"fallow":9}},{"number":14,"low":{"colonies":[{"place":8,"source":8,"ripeness":100},{"place":1,"source":1,"ripeness":100},{"place":2,"source":1,"ripeness":100},{"place":7,"source":8,"ripeness":95}],"seed_count":2,"fallow":6},"high":{"colonies":[{"place":8,"source":8,"ripeness":100},{"place":3,"source":3,"ripeness":100},{"place":1,"source":1,"ripeness":100},{"place":9,"source":8,"ripeness":100},{"place":10,"source":8,"ripeness":93}],"seed_count":3,"fallow":6}}]}
