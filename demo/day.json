{
  "/dealer/bookings": [
    {"id": "4411", "time": "08:30", "customer": "Ann Lee", "vin": "1ZZAB12C0MA001200"},
    {"id": "4412", "time": "10:00", "customer": "Bo Diaz", "vin": "1ZZAB12C0MA001201"},
    {"id": "4413", "time": "13:15", "customer": "Cy Okafor", "vin": "1ZZAB12C0MA009999"}
  ],
  "/dealer/vehicles/1ZZAB12C0MA001200/repairs": [{"campaign": "25V-014", "status": "completed"}],
  "/dealer/vehicles/1ZZAB12C0MA001201/repairs": [],
  "/maker/vehicles/1ZZAB12C0MA001200":
    {"vin": "1ZZAB12C0MA001200", "factory": "OHIO", "serial": 1200, "options": ["KNEE-BAG"]},
  "/maker/vehicles/1ZZAB12C0MA001201":
    {"vin": "1ZZAB12C0MA001201", "factory": "OHIO", "serial": 1201, "options": ["KNEE-BAG"]},
  "/maker/campaigns": [
    {
      "id": "26V-310",
      "title": "Replace the knee airbag",
      "coverage": [
        {"factory": "OHIO", "first_serial": 900, "last_serial": 1200, "options": ["KNEE-BAG"]}
      ],
      "requires": ["25V-014"],
      "repair_minutes": 25,
      "dismantling": [{"code": "LOWER-DASH", "name": "Lower dashboard", "minutes": 40}],
      "parts": [
        {"number": "AB-77", "name": "Knee airbag", "quantity": 1},
        {"number": "CL-2", "name": "Trim clip", "quantity": 4}
      ]
    },
    {
      "id": "25V-014",
      "title": "Tape the airbag harness",
      "coverage": [{"factory": "OHIO", "first_serial": 1, "last_serial": 1200}],
      "repair_minutes": 15
    },
    {
      "id": "26V-122",
      "title": "Replace the airbag harness",
      "coverage": [{"factory": "OHIO", "first_serial": 1, "last_serial": 1200}],
      "replaces": {"campaign": "25V-014", "redo": true},
      "repair_minutes": 45,
      "dismantling": [
        {"code": "LOWER-DASH", "name": "Lower dashboard", "minutes": 40},
        {"code": "GLOVEBOX", "name": "Glovebox", "minutes": 10}
      ],
      "parts": [
        {"number": "WH-501", "name": "Airbag harness", "quantity": 1},
        {"number": "CL-2", "name": "Trim clip", "quantity": 6}
      ]
    }
  ]
}
